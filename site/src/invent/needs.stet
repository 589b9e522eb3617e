// What a small town buys, and who does the buying.
import ./names { Department, Purpose, Supplier }

// `usual_euros` is the middle price of an order, and `count` is how many two years bring.
pub data Need {
  supplier: Supplier,
  purpose: Purpose,
  usual_euros: Int,
  count: Int,
  departments: List<Department>,
}

fn need(
  supplier: Supplier,
  purpose: Purpose,
  usual_euros: Int,
  count: Int,
  departments: [Department],
) -> Need {
  Need { supplier, purpose, usual_euros, count, departments }
}

pub const all_needs: List<Need> = [
  need(:kessler, :roads, 16_000, 44, [:works, :works, :parks]),
  need(:lenz, :signs, 1500, 36, [:works]),
  need(:yilmaz, :vehicles, 1900, 44, [:works, :fire, :parks]),
  need(:brandt, :roofing, 11_000, 38, [:buildings, :buildings, :schools]),
  need(:funke, :electrics, 4200, 44, [:buildings, :schools, :works, :culture]),
  need(:nowak, :heating, 7500, 32, [:buildings, :schools]),
  need(:nowak, :plumbing, 1400, 34, [:buildings, :schools, :fire]),
  need(:roth, :painting, 4800, 40, [:buildings, :schools, :culture]),
  need(:blank, :cleaning, 1100, 40, [:buildings, :schools, :town_hall]),
  need(:eichner, :furniture, 3200, 36, [:schools, :town_hall, :culture]),
  need(:eichner, :stationery, 330, 44, [:town_hall, :schools, :culture, :fire]),
  need(:albrecht, :computers, 4500, 38, [:town_hall, :schools]),
  need(:albrecht, :software, 2300, 24, [:town_hall]),
  need(:seidel, :consulting, 13_000, 26, [:town_hall, :buildings]),
  need(:vogt, :trees, 3600, 34, [:parks, :parks, :works]),
  need(:vogt, :planting, 900, 34, [:parks]),
  need(:haas, :playgrounds, 6800, 30, [:parks, :schools]),
  need(:krueger, :gear, 2100, 40, [:fire, :fire, :works]),
  need(:marino, :staging, 3300, 32, [:culture]),
  need(:weiss, :printing, 800, 44, [:culture, :town_hall]),
  need(:huber, :catering, 620, 40, [:culture, :town_hall, :schools]),
]

pub fn buyers_in(department: Department) -> List<Text> {
  match department {
    :works => ["U. Dietrich", "M. Kaya", "R. Pohl"]
    :buildings => ["A. Lang", "T. Winkler", "S. Petrović"]
    :schools => ["B. Sommer", "J. Engel", "N. Aydin"]
    :parks => ["C. Busch", "H. Ziegler"]
    :town_hall => ["K. Arnold", "L. Nguyen", "P. Graf"]
    :fire => ["F. Jäger", "D. Wolff"]
    :culture => ["E. Schreiber", "I. Kowalski"]
  }
}

pub fn sites_of(department: Department) -> List<Text> {
  match department {
    :works => ["Bahnhofstraße", "Mühlenweg", "Marktplatz", "Am Anger"]
    :buildings => ["Rathaus", "Hallenbad", "Sporthalle", "Bürgerhaus"]
    :schools => ["Goetheschule", "Realschule", "Gymnasium", "Waldschule"]
    :parks => ["Stadtpark", "Friedhof", "Uferweg", "Schlossgarten"]
    :town_hall => ["Rathaus", "Bürgerbüro", "Stadtarchiv"]
    :fire => ["Wache Mitte", "Wache Nord", "Wache Süd"]
    :culture => ["Stadthalle", "Museum", "Bücherei"]
  }
}
