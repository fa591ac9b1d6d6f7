// Runs the built program on a foil, and measures how far the beams and the sensitivity that it
// prints are from the reference's. The program's path is in PROGRAM.
import exec
import json
import math
import parallel
import ./modes { Groove, Problem }
import ./optics { Layer, Ray }

// A wall needs many orders. A deep slope needs few, and with too many it's lost to rounding.
pub table Shape | profile: Str                     | groove: Groove | orders: Int {
  sine          | `"sine"`                         | :sine          | 16
  triangle      | `"triangle"`                     | :triangle(0.5) | 14
  lopsided      | `{"points": [[0, 0], [0.8, 1]]}` | :triangle(0.8) | 14
  square        | `"square"`                       | :square(0.5)   | 40
  sawtooth      | `"sawtooth"`                     | :triangle(1.0) | 30
}

pub type Material = aluminum | silver | zinc_sulfide

pub data Coating { material: Material, thickness: F64 }

pub const aluminum = Coating { material: :aluminum, thickness: 30.0 }
pub const silver = Coating { material: :silver, thickness: 40.0 }
pub const zinc_sulfide = Coating { material: :zinc_sulfide, thickness: 50.0 }

// Lengths are in nanometers. The foil is embossed in the default film, and lit by the default
// colors.
pub data Foil {
  shape: Shape,
  period: Int,
  depth: Int,
  coatings: List<Coating>,
  cover_index: F64 = 1.0,
  grid: Int = 4,
}

fn Foil.json(self, order: Int) -> Text {
  coatings = @coatings.map(
    coating => "\{\"material\": \"{coating.material.name}\", \"thickness_nm\": {coating.thickness}}"
  )
  """
    \{"period_nm": {@period}, "profile": {@shape.profile}, "coatings": [{coatings.join(", ")}],
    "depths_nm": \{"from": {@depth}, "to": {@depth}, "step": 1}, "cover_index": {@cover_index},
    "grid_nm": {@grid}, "beam_order": {order}}
    """
}

fn Coating.layer(self) -> Layer {
  match @material {
    :aluminum => optics.aluminum(@thickness)
    :silver => optics.silver(@thickness)
    :zinc_sulfide => optics.zinc_sulfide(@thickness)
  }
}

fn Foil.rays(self, depth: F64, wavelength: F64, is_across: Bool) -> List<Ray> {
  Problem {
    period: F64(@period),
    depth,
    groove: @shape.groove,
    layers: [optics.film]
      + @coatings.map(coating => coating.layer())
      + [Layer { index: @cover_index }],
    wavelength,
    is_magnetic_along_grooves: is_across,
    orders: @shape.orders,
  }.beams()
}

// The parts of the program's output that are compared.
data Results { depths: List<Depth> }
data Depth { status: Text, sensitivity: F64?, new: Embossing, worn: Embossing }
data Embossing { depth_nm: F64, colors: List<Color> }
data Color { wavelength_nm: F64, beams: List<Beam> }
data Beam { side: Text, order: Int, brightness: Light }
data Light { along: F64, across: F64 }

Results is json.Json

// The largest error of any beam in one color, in points of the incoming light.
pub data Errors { wavelength: F64, along: F64, across: F64 }

fn largest_error(foil: Foil, color: Color, is_across: Bool) -> F64 {
  rays = foil.rays(F64(foil.depth), color.wavelength_nm, is_across)
  if color.beams.map(beam => (beam.side == "reflected", beam.order))
      != rays.map(ray => (ray.is_reflected, ray.order)) {
    panic("the program lists other beams than the reference")
  }

  var largest = 0.0
  for at, beam in color.beams {
    shown = if is_across { beam.brightness.across } else { beam.brightness.along }
    if not rays[at].brightness.is_finite() { panic("the reference broke down") }
    largest = max(largest, 100.0 * (shown - rays[at].brightness).abs())
  }

  largest
}

// Panics unless the program chooses the foil's one depth, or only finds it too shallow to judge,
// which it says after the balance and the brightness have passed.
fn Foil.run(self, order: Int) -> Depth {
  program = Env.get("PROGRAM") else panic("PROGRAM isn't set")
  result =
    exec.run(exec.any_program(program, ["--json", "-"]), timeout: 5m, input: @json(order).bytes)
  if result.unchecked_output.is_empty() { panic("no results: {result.error.utf8_lossy()}") }
  depth = json.decode<Results>(result.unchecked_output).depths[0]
  match (depth.status[..], result.status) {
    ("usable", :exited(0)) | ("too_shallow", :exited(1)) => depth
    else => panic("the depth is {depth.status}, and the exit code is {result.code()}")
  }
}

pub fn Foil.errors(self) -> List<Errors> {
  parallel.map(@run(0).new.colors, color => Errors {
    wavelength: color.wavelength_nm,
    along: largest_error(self, color, false),
    across: largest_error(self, color, true),
  })
}

pub fn Errors.text(self) -> Text {
  "{@wavelength} nm is off by {@along.to_fixed(2)} along and {@across.to_fixed(2)} across"
}

// The sensitivity that the program shows and the reference's, and the new beam's average by the
// reference. All are in percent.
pub data Sensitivity { shown: F64, right: F64, brightness: F64 }

// Returns the reference's figure for one reflected beam of unpolarized light.
fn Foil.beam(self, depth: F64, wavelength: F64, order: Int) -> F64 {
  rays = @rays(depth, wavelength, false) + @rays(depth, wavelength, true)
  math.sum_of(rays.filter(ray => ray.is_reflected and ray.order == order), ray => ray.brightness)
    / 2.0
}

// Returns none if the program doesn't judge this depth.
pub fn Foil.sensitivity(self, order: Int) -> Sensitivity? {
  depth = @run(order)
  shown = try depth.sensitivity
  beams = parallel.map(
    depth.new.colors,
    color => (
      @beam(depth.new.depth_nm, color.wavelength_nm, order),
      @beam(depth.worn.depth_nm, color.wavelength_nm, order),
    ),
  )
  change = math.sum_of(beams, ((new, worn)) => (new - worn).abs())
  total = math.sum_of(beams, ((new, _)) => new)
  Sensitivity {
    shown: 100.0 * shown,
    right: 100.0 * change / total,
    brightness: 100.0 * total / F64(beams.size),
  }
}

pub fn Sensitivity.error(self) -> F64 { (@shown - @right).abs() }

pub fn Sensitivity.text(self) -> Text {
  "the sensitivity is {@shown.to_fixed(2)}%, and should be {@right.to_fixed(2)}%"
}
