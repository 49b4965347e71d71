// A board to try things on. The places are on Catanduanes, but the network and all of the figures
// are made up.
import ./board { Board }
import ./sites { Generator, Link, People, Power, Site, SiteId, Stage, WholeHours }

const villages: List<(Text, People)> = [
  ("Concepcion", 9400), ("Calatagan", 4100), ("Palnab", 2300), ("Igang", 1900),
  ("Belmonte", 5200), ("Mayngaway", 2600), ("Codon", 1700), ("Baybay", 4400),
  ("Tubli", 2900), ("Napo", 3800), ("Cabugao", 3500), ("Binanuahan", 1500),
  ("Macutal", 4700), ("Benticayan", 1300), ("Puraran", 1100), ("Biong", 3200),
  ("Kilikilihan", 2800), ("Burgos", 6100), ("Tambongon", 2200), ("Santa Ana", 3600),
  ("Bugao", 3000),
]

// A site with no `fuel_hours` is on the grid.
table Tower | label: Str | stage: Stage | repair_hours: WholeHours | fuel_hours: Int?
    | serves: Str {
  virac      | "Virac Hub"    | :repaired    | 4 | none | "Concepcion,Calatagan,Palnab"
  san_andres | "San Andres"   | :repaired    | 4 | 60   | "Belmonte,Mayngaway"
  codon      | "Codon"        | :assessed    | 5 | 66   | "Mayngaway,Codon"
  caramoran  | "Caramoran"    | :repaired    | 4 | 58   | "Baybay,Tubli"
  pandan     | "Pandan"       | :unreachable | 9 | 64   | "Tubli,Napo"
  san_miguel | "San Miguel"   | :repaired    | 4 | 17   | "Kilikilihan,Cabugao"
  summit     | "Summit Relay" | :assessed    | 6 | 70   | ""
  viga       | "Viga"         | :assessed    | 3 | 62   | "Burgos,Tambongon"
  panganiban | "Panganiban"   | :repaired    | 4 | 56   | "Tambongon,Santa Ana"
  bagamanoc  | "Bagamanoc"    | :unreachable | 7 | 0    | "Bugao"
  bato       | "Bato Ridge"   | :repaired    | 4 | 4    | "Cabugao,Binanuahan"
  baras      | "Baras"        | :repaired    | 4 | none | "Macutal,Benticayan"
  gigmoto    | "Gigmoto"      | :repaired    | 4 | 57   | "Biong"
  puraran    | "Puraran"      | :assessed    | 4 | none | "Benticayan,Puraran"
  igang      | "Igang"        | :repaired    | 4 | 0    | "Igang,Palnab"
  capitol    | "Capitol"      | :assessed    | 2 | none | "Concepcion,Calatagan"
}

table sources(tower: Tower) -> List<Tower> {
  :virac                                        => []
  :san_andres or :san_miguel or :bato or :igang => [:virac]
  :codon                                        => [:san_andres]
  :caramoran                                    => [:codon]
  :pandan                                       => [:caramoran, :viga]
  :summit                                       => [:san_miguel]
  :viga                                         => [:summit]
  :panganiban or :bagamanoc                     => [:viga]
  :baras                                        => [:bato]
  :gigmoto or :puraran                          => [:baras]
  :capitol                                      => [:igang]
}

pub fn example_board(now: Moment) -> Board {
  build(now) catch _ { panic("the example breaks a rule of the board") }
}

// Whether a board is the example, whenever that was loaded and whatever ids it was given.
pub fn is_untouched_example(board: Board) -> Bool {
  powered = board.sites.first_where(site => site.power is :generator(_)) else return false
  :generator(generator) = powered.power else return false
  board.replacing(Board()) == example_board(generator.read_at).replacing(Board())
}

fn build(now: Moment) -> Board {
  var board = Board()
  for (name, people) in villages { board.add_village(name, people) }

  // Every site has to be on the board before any can be linked.
  ids = Tower.all.map(tower => board.add_site(Site {
    id: SiteId(0),
    name: tower.label,
    stage: tower.stage,
  }))

  for at, tower in Tower.all {
    served =
      board.villages.filter(village => tower.serves.split(',').any(name => name == village.name))
    board.update_site(Site {
      ..board.sites[at],
      power: power_of(tower, now),
      repair_hours: tower.repair_hours,
      is_gateway: tower == :virac,
      links: sources(tower)
        .map(source => Link { source: ids[Int(source)], is_cut: tower == :gigmoto }),
      villages: served.map(village => village.id),
      notes: note_for(tower),
    })
  }

  agila = board.add_team("Team Agila", :crew)
  board.add_team("Team Lawin", :crew)
  board.add_team("Fuel Truck 1", :truck)
  board.send(agila, :repair(ids[Int(Tower.codon)]), now)
  board
}

fn power_of(tower: Tower, now: Moment) -> Power {
  fuel_hours = tower.fuel_hours else return :grid
  :generator(Generator { fuel: fuel_hours * 60, read_at: now, tank_hours: 72, trip_hours: 2 })
}

table note_for(tower: Tower) -> Str {
  :pandan    => "Landslide on the coast road"
  :bagamanoc => "Bridge washed out"
  :summit    => "Dish blown out of line"
  :capitol   => "Rectifier flooded"
  else       => ""
}
