// What the tests in command/ share. They run the real main on a simulated machine, with a file for
// each topic.
import server/scenarios { CommandResult, write_file }

// The contents of the files i, p, s and m.
pub data Files {
  industries: Text = "industry,output,emissions_kg\nSteel,100,200\nPower,200,600\n",
  purchases: Text = "supplier,Steel,Power\nSteel,,50\n\"Power\",50,0\n",
  spending: Text = "department,industry,amount\nWorks,Steel,700\nWorks,Tea,9.50\n",
  map: Text = "",
}

pub const unmapped = Files {}

pub const mapped = Files {
  spending: "department,category,amount\nWorks,Metal,700\nWorks,Refunds,-123456.05\n",
  map: "category,industry,percent,department\nMetal,Steel,50,\nMetal,Power,12.5,Works\n",
}

const mining_industries = """
  industry,output,emissions_kg
  Steel,1000,2000
  Power,1000,3000
  Mining,1000,1000
  Freight,1000,700

  """

const mining_purchases = """
  supplier,Steel,Power,Mining,Freight
  Steel,,,,
  Power,200,,,
  Mining,100,400,500,
  Freight,,,,

  """

pub fn mining(spending: Str, map: Str = "") -> Files {
  Files { industries: mining_industries, purchases: mining_purchases, spending, map }
}

// Peat has no output.
pub fn peat(spending: Str, map: Str) -> Files {
  Files {
    industries: "industry,output,emissions_kg\nSteel,1000,200000\nPower,1000,500000\nPeat,0,0\n",
    purchases: "supplier,Steel,Power,Peat\nSteel,,100,\nPower,300,,\nPeat,,,\n",
    spending,
    map,
  }
}

fn Files.by_name(self) -> List<(Str, [u8])> {
  [("i", @industries.bytes), ("p", @purchases.bytes), ("s", @spending.bytes), ("m", @map.bytes)]
}

// Runs `scene` on a machine that has the tool and these files.
pub fn with_files(files: Files, scene: fn()) {
  scenarios.run(main, autostart: false, files: files.by_name(), scene)
}

pub fn write_files(files: Files) {
  for (name, contents) in files.by_name() { write_file(name, contents) }
}

pub fn refusal(message: Str) -> CommandResult {
  CommandResult { exit_code: 1, stderr: "emissions: {message}\n" }
}

pub fn words_of(page: Str) -> Text { page.words().list().join(" ") }
