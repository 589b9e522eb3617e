// The date on the reader's device.
import locale
import time

pub var date = read_clock()

pub fn read_clock() -> time.Date { locale.local_date(Clock.now()) else time.date(Clock.now()) }

pub fn update() { @date = read_clock() }

// The page may be left open into a new month.
task follow_clock {
  loop {
    await sleep(1m)
    update()
  }
}
