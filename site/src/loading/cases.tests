// The files of a small town, which the tests of loading share.
import time

// 1 March 2027, which is also the day that a page test starts on.
pub const today = 20_878

pub const limits_file = """
  From;Department head;Treasurer;Council
  01.07.2026;2.000;7.500;25.000
  01.01.2024;1.000;5.000;15.000
  """

pub const contracts_file = """
  Contract;Supplier;Purpose;From;To
  RV-7;PAPIER ÖZTÜRK;Büromaterial;2026-01-01;2026-06-30
  """

pub const order_rows: List<Text> = [
  "12;03.03.2026;Müller Bau;Dach;Bauamt;A. Kern;4.900,00",
  "7;09.03.2026;MÜLLER  Bau;dach;Bauamt;A. Kern;100,01",
  "20;29.06.2026;Papier Öztürk;Büromaterial;Schulamt;B. Lang;900",
  "21;30.06.2026;Papier Öztürk;Büromaterial;Schulamt;B. Lang;900",
  "22;01.07.2026;Papier Öztürk;Büromaterial;Schulamt;B. Lang;1.200",
  "23;02.07.2026;Papier Öztürk;Büromaterial;Schulamt;B. Lang;800",
  `4500000030;15.11.2024;"Lenz; Söhne";Brücke;Bauamt;A. Kern;250.000,00`,
  "31;2027-02-26;Müller Bau GmbH;Dach;Bauamt;A. Kern;12,50",
]

pub const order_40 = "40;16.03.2026;Müller Bau;Dach;Schulamt;B. Lang;300"

pub const plain_limits = "From;Department head;Treasurer;Council\n01.01.2024;1.000;5.000;15.000"

// Under the plain limits, the first four are a run of €1,900.01.
pub const five_orders: List<Text> = [
  "1;02.03.2026;Müller Bau;Dach;Bauamt;A. Kern;600",
  "2;08.03.2026;Müller Bau;Dach;Bauamt;A. Kern;300",
  "3;14.03.2026;Müller Bau;Dach;Bauamt;A. Kern;400,01",
  "4;15.03.2026;Müller Bau;Dach;Bauamt;A. Kern;600",
  "5;15.11.2024;Lenz;Brücke;Tiefbau;B. Lang;250.000",
]

pub fn orders_file(rows: [Text]) -> Text {
  "Order;Date;Supplier;Purpose;Department;Buyer;Net\r\n{rows.join("\r\n")}\r\n"
}

// The orders from 1 to `count`, from 500 suppliers in 25 departments.
pub fn many_rows(count: Int) -> List<Text> {
  List.filled_by(count, at => {
    n = at + 1
    date = time.Date.from_day_number(20_089 + n % 730)
    "{n};{date};S{n / 2 % 500};P;D{n % 25};B;{50 + 37 * n % 600}"
  })
}
