// A foil's file, with each field's value as the JSON that a user would write. A test changes one by
// its name, as in `FoilFile { ..film, grid_nm: "25" }`. Unlike a Foil, it can hold a mistake.
pub data FoilFile {
  period_nm: Text,
  profile: Text,
  coatings: Text,
  depths_nm: Text,
  wavelengths_nm: Text? = none,
  base_index: Text? = none,
  beam_order: Text? = none,
  grid_nm: Text? = none,
  time_step_as: Text? = none,
  max_wait_fs: Text? = none,
  life: Text? = none,
}

// A field that's none is left out, so it gets the program's own default.
pub fn FoilFile.json(self) -> Text {
  fields: List<(Text, Text?)> = [
    ("period_nm", @period_nm),
    ("profile", @profile),
    ("coatings", @coatings),
    ("depths_nm", @depths_nm),
    ("wavelengths_nm", @wavelengths_nm),
    ("base_index", @base_index),
    ("beam_order", @beam_order),
    ("grid_nm", @grid_nm),
    ("time_step_as", @time_step_as),
    ("max_wait_fs", @max_wait_fs),
    ("life", @life),
  ]
  "\{" + fields.filter_map(((name, value)) => "\"{name}\": {try value}").join(", ") + "}"
}
