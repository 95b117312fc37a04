const iron = `{"name": "iron", "edge_ev": 7112, "scan_seconds": 300, "target_noise": 0.002}`

fn read_samples(samples: Str) -> Beamtime {
  Beamtime.read(
    `{"sample_change_seconds": 600, "spot_move_seconds": 60, "samples": [` + samples + "]}"
  )
}

test "a sample has defaults" {
  sample = read_samples(iron).samples[0]
  expect (sample.mode, sample.damage_tolerance, sample.spots) == (:transmission, 0.02, none)
}

test "a mistake is refused" {
  mistake = each(
    "{iron}, {iron}",
    iron.replace("0.002", "0"),
    iron.replace("300", "0"),
    iron.replace("iron", ""),
    iron.replace("}", `, "spot": 3}`),
  )
  expect read_samples(mistake) fails json.Error { .. }
}

fn read_columns(columns: Str) -> Columns {
  times = `"sample_change_seconds": 600, "spot_move_seconds": 60`
  Beamtime.read("\{{times}, \"samples\": [], \"columns\": \{{columns}}}").columns
}

test "each column's name is optional" {
  expect read_columns("") == Columns {}
  expect read_columns(`"ifluor": "#"`) == Columns { ifluor: "#" }
  expect read_columns(`"ifluor": "roi#", "icr": "c#_in", "ocr": "c#_out"`).ocr == "c#_out"
}

test "names that can't be told apart by channel are refused" {
  columns = each(
    `"ifluor": "roi#", "icr": "icr#"`,
    `"ifluor": "roi#", "ocr": "ocr#"`,
    `"icr": "icr#", "ocr": "ocr#"`,
    `"ifluor": "roi#", "icr": "icr", "ocr": "ocr#"`,
    `"ifluor": "roi#", "icr": "icr#", "ocr": "ocr"`,
    `"ifluor": "roi#", "icr": "icr##", "ocr": "ocr#"`,
    `"ifluor": "roi#", "icr": "icr#", "ocr": "#ocr#"`,
    `"ifluor": "roi#_#"`,
    `"energy": "mono#"`,
    `"i0": "i#"`,
    `"itrans": "i#"`,
    `"irefer": "i#"`,
  )
  expect read_columns(columns) fails json.Error { path: "columns", .. }
}

fn read_drops(drops: Str) -> List<Text> {
  times = `"sample_change_seconds": 600, "spot_move_seconds": 60`
  Beamtime.read("\{{times}, \"samples\": [], \"drop_scans\": {drops}}").drop_scans
}

test "the scans to drop are any list of strings" {
  expect read_samples(iron).drop_scans == []
  expect read_drops("[]") == []
  expect read_drops(`["night/a.xdi", "", " a", " a"]`) == ["night/a.xdi", "", " a", " a"]
}

test "anything else in drop_scans is refused, by that name" {
  drops = each(`"a"`, "null", "1", "true", `{}`, "[1]", "[null]", `["a", ["b"]]`)
  _ = read_drops(drops) catch json.Error(problem) {
    expect "{problem}".contains("drop_scans")
    return
  }

  panic("{drops} wasn't refused")
}
