import ./cases { contracts_file, limits_file, order_rows, orders_file, today }
import ./files { Details }

fn filled(take cabinet: Cabinet) -> Cabinet {
  _ = cabinet.load(:limits, limits_file, today, Set())
  _ = cabinet.load(:contracts, contracts_file, today, Set())
  _ = cabinet.load(:orders, orders_file(order_rows), today, Set())
  cabinet
}

test "a cabinet reads back as it was saved, with whatever text it keeps" (text: Text) {
  cabinet = filled(read_cabinet(text))
  expect cabinet.ledger.orders.size == 8 and cabinet.damaged.size == 1
  expect read_cabinet(json.encode(cabinet)) == cabinet
}

test "a cabinet that's changed at one byte is read in full, or is kept" (at: u16, byte: u8) {
  var bytes = json.encode(filled(Cabinet())).into_bytes()
  bytes[Int(at) % bytes.size] = byte % 128
  text = bytes.utf8_lossy()
  cabinet = read_cabinet(text)
  if cabinet.damaged.is_empty() {
    saved = json.decode_saved<Cabinet>(text)
    expect json.normalize(json.encode(saved)) == json.normalize(text)
    expect cabinet.ledger == saved.ledger.with_names_merged()
  } else {
    expect cabinet.damaged == [Damage { text, towns: [] }]
  }
}

type Few = Int where 0 <= it <= 3

const spellings: List<Text> = ["Işık", "IŞIK", "İşik", "Kern"]

// Each order has a day, and one of those for each of its five names.
test "a saved town reads as its orders would be loaded, however their names were spelled" (
  orders: List<(Few, [Few; 5])>,
) {
  var rows = "Order;Date;Net;Supplier;Purpose;Department;Buyer;Site", saved = List<Text>()
  for id, (day, names) in reverse orders {
    [supplier, purpose, department, buyer, site] = names.map(at => spellings[at]) else continue
    rows.add("\n{id};0{day + 2}.03.2026;1;{supplier};{purpose};{department};{buyer};{site}")
    details = Details {
      day: 20_514 + day,
      net: 1,
      is_urgent: false,
      supplier,
      purpose,
      department,
      buyer,
      site,
    }

    saved.push(json.encode((id, details)))
  }

  var loaded = Cabinet()
  _ = loaded.load(:limits, limits_file, today, Set())
  text = json.encode(loaded).replace(`"orders":[]`, "\"orders\":[{saved.join(",")}]")
  _ = loaded.load(:orders, rows, today, Set())
  expect read_cabinet(text) == loaded
  expect read_cabinet(text.replace(`"damaged":[]`, `"damaged":7`)).ledger == loaded.ledger
  expect spellings[..3].count(name => json.encode(loaded).contains(name)) <= 1
}

test "another way to write the same number or name isn't damage" {
  cabinet = filled(Cabinet())
  expect read_cabinet(json.encode(cabinet).replace("1200.00", "1200E00")) == cabinet

  (order, respelled) = (`"B. Lang","net":800`, `"b. Lang","net":800`)
  expect json.encode(cabinet).contains(order)
  expect read_cabinet(json.encode(cabinet).replace(order, respelled)) == cabinet
}

test "a ledger that no files could have made is damaged" {
  (sound, spoiled) = each(
    ("[21,", "[20,"),
    ("[19723,", "[20100,"),
    ("20515", "99999"),
    ("4900.00", "0.00"),
    ("4900.00", "4900.001"),
    ("7500.00", "1.00"),
    (`"B. Lang"`, `""`),
    (`"site"`, `"side"`),
    (`"to":20634`, `"to":20000`),
  )
  text = json.encode(filled(Cabinet())).replace(sound, spoiled)
  expect read_cabinet(text) == Cabinet { ledger: Ledger(), damaged: [Damage { text, towns: [] }] }
}

test "damage to the ledger or to the kept texts spares the other" {
  cabinet = filled(read_cabinet("?"))
  bad_list = json.encode(cabinet).replace(`"towns"`, `"tons"`)
  expect read_cabinet(bad_list).ledger == cabinet.ledger

  bad_ledger = json.encode(cabinet).replace(`"net"`, `"not"`)
  expect read_cabinet(bad_ledger).damaged.map(damage => damage.text) == ["?", bad_ledger]
}
