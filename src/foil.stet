// The foil maker's file.
import json { Json }
import ./energy { Beam, Budget, Route, Side }
import ./material { Drude, Material }
import ./orders
import ./profile { Profile }
import ./stability { TimeStep }
import ./units { Index, Length, Nanometers }

pub data Coating { material: Material, thickness_nm: Length }

// What the light meets: one coating, or several in a row whose material is written alike.
pub data Layer { material: Material, thickness: Nanometers }

// Two depths may be closer together than the shortest length.
pub type DepthStep = Nanometers where 0.001 <= it <= 100_000

pub data DepthRange { from: Length, to: Length, step: DepthStep }
  where from <= to, "`from` can't be deeper than `to`"

// The maker's own stamps, in any order. Two of them may have the same depth.
pub type DepthList = List<Length> where not it.is_empty(), "needs at least one depth"

pub type Depths = range(DepthRange) | listed(DepthList)

pub Depths is Json { tag = :untagged }

pub type Wavelengths = List<Length>
  where not it.is_empty(), "needs at least one wavelength",
    every at in 0..it.size { not it[..at].has(it[at]) }, "has the same wavelength twice"

pub type Percent = Decimal(2)
pub type Wear = Percent where 0 < it < 100

// The wear at a stage of a stamp's life, which is 0 while it's new.
pub type Loss = Percent where 0 <= it < 100

pub type Tolerance = Percent where 0 < it <= 100
pub type Brightness = Percent where 0 <= it <= 100

// What a stamp has to keep to as it wears, and the stages at which that's checked.
pub data LifeLimits {
  tolerance_percent: Tolerance,
  least_brightness_percent: Brightness = 0,
  step_percent: Wear = 2,
  limit_percent: Wear = 30,
} where step_percent <= limit_percent, "`step_percent` can't be more than `limit_percent`"

pub type Femtoseconds = Int where 1 <= it <= 1_000_000

pub data Foil {
  period_nm: Length,
  profile: Profile,
  depths_nm: Depths,
  // From the base outward. Each is evaporated straight down, so it has the same height everywhere.
  coatings: List<Coating>,
  // The clear film that's embossed, and the clear medium that the light arrives through.
  base_index: Index = 1.5,
  cover_index: Index = 1,
  // The defaults are laser lines. Round numbers would often graze a foil with a round period.
  wavelengths_nm: Wavelengths = [457, 532, 633],
  // How much of its depth a worn stamp has lost.
  wear_percent: Wear = 10,
  // The reflected beam that should stay the same as the stamp wears.
  beam_order: Int = 1,
  // The largest side that a cell may have.
  grid_nm: Length = 4,
  time_step_as: TimeStep? = none,
  // How long to wait after the pulse for the light to leave.
  max_wait_fs: Femtoseconds = 1000,
  // Asks how much wear each depth can bear.
  life: LifeLimits? = none,
}

pub Foil is Json

// A misspelled name fails, since its field would otherwise take its default unnoticed.
pub fn read(source: [u8]) -> Foil { json.decode_strict<Foil>(source) }

fn DepthRange.steps(self) -> Size { (@to - @from).units / @step.units }

fn DepthRange.deepest(self) -> Length { @from + @step * @steps() }

// Lists `from`, and each whole step beyond it that doesn't pass `to`.
fn DepthRange.list(self) -> List<Length> {
  claim result.size > 0 and result[0] == @from and result[result.size - 1] == @deepest()
  claim every at in 1..result.size { result[at] == result[at - 1] + @step }
  claim every depth in result { @from <= depth <= @deepest() }
  claim result[result.size - 1] <= @to < result[result.size - 1] + @step

  List.filled_by(@steps() + 1, at => @from + @step * at)
}

// Lists the depths in the order that they're shown.
pub fn Depths.list(self) -> List<Length> {
  claim match self {
    :range(range) => result == range.list()
    :listed(entries) => result == entries
  }

  claim result.has(@shallowest()) and result.has(@deepest())
  claim every depth in result { @shallowest() <= depth <= @deepest() }

  match self {
    :range(range) => range.list()
    :listed(entries) => entries
  }
}

// Lists the depths from the shallowest.
pub fn Depths.ascending(self) -> List<Length> {
  match self {
    :range(range) => range.list()
    :listed(entries) => entries.sorted()
  }
}

pub fn Depths.shallowest(self) -> Length {
  match self {
    :range(range) => range.from
    :listed(entries) => entries.min() else panic("no depths")
  }
}

pub fn Depths.deepest(self) -> Length {
  match self {
    :range(range) => range.deepest()
    :listed(entries) => entries.max() else panic("no depths")
  }
}

fn LifeLimits.steps(self) -> Size { @limit_percent.units / @step_percent.units }

pub fn LifeLimits.last_stage(self) -> Wear {
  claim result <= @limit_percent < result + @step_percent

  @step_percent * @steps()
}

// Lists 0, and each whole step beyond it that doesn't pass the limit.
pub fn LifeLimits.stages(self) -> List<Loss> {
  claim result.size > 1 and result[result.size - 1] == @last_stage()
  claim every at, wear in result { wear == @step_percent * at and wear <= @last_stage() }

  List.filled_by(@steps() + 1, at => @step_percent * at)
}

// Returns what a stamp with this much wear embosses in place of a depth, rounded down to a
// picometer.
pub fn worn_by(depth: Length, wear: Loss) -> Nanometers {
  claim 0 <= (depth.units - result.units) * 10_000 - depth.units * wear.units < 10_000

  Nanometers.units(depth.units * (10_000 - wear.units) / 10_000)
}

// Returns what the stamp embosses in place of this depth at `wear_percent`.
pub fn Foil.worn_depth(self, depth: Length) -> Nanometers {
  claim 0 <= result < depth

  // What's lost is `wear_percent` of the depth, and under a picometer more.
  claim 0 <= (depth.units - result.units) * 10_000 - depth.units * @wear_percent.units < 10_000

  worn_by(depth, @wear_percent)
}

// Returns the shallowest groove that a stamp embosses, at `wear_percent` or at any stage of life.
pub fn Foil.shallowest_groove(self) -> Nanometers {
  claim result <= @worn_depth(@depths_nm.shallowest())
  claim if @life is some(limits) {
    result <= worn_by(@depths_nm.shallowest(), limits.last_stage())
  }

  claim result == @worn_depth(@depths_nm.shallowest())
    or (@life is some(limits) and result == worn_by(@depths_nm.shallowest(), limits.last_stage()))

  worn = @worn_depth(@depths_nm.shallowest())
  if @life is some(limits) {
    min(worn, worn_by(@depths_nm.shallowest(), limits.last_stage()))
  } else {
    worn
  }
}

// Returns the index of the medium that one side's beams travel in.
pub fn Foil.index_on(self, side: Side) -> Index {
  match side {
    :reflected => @cover_index
    :transmitted => @base_index
  }
}

// Whether these are the beams that the grating equation allows in this color, each once.
pub spec fn Foil.has_routes(self, wavelength: Length, routes: [Route]) -> Bool {
  every route: Route {
    index = if route.side == :reflected { @cover_index } else { @base_index }
    routes.has(route) == orders.can_leave(route.order, @period_nm, wavelength, index)
  }
    and every later in 0..routes.size {
      every earlier in 0..later { routes[earlier] != routes[later] }
    }
}

// Whether there's a budget for each color, with just the beams that it should have.
pub spec fn Foil.has_budgets(self, budgets: [Budget]) -> Bool {
  budgets.size == @wavelengths_nm.size
    and every at, budget in budgets { @has_routes(@wavelengths_nm[at], budget.routes()) }
}

// Lists the reflected beams and then the transmitted ones, each from left to right.
pub fn Foil.routes(self, wavelength: Length) -> List<Route> {
  claim @has_routes(wavelength, result)

  @routes_on(:reflected, wavelength) + @routes_on(:transmitted, wavelength)
}

fn Foil.routes_on(self, side: Side, wavelength: Length) -> List<Route> {
  claim every route: Route {
    result.has(route)
      == (route.side == side
        and orders.can_leave(route.order, @period_nm, wavelength, @index_on(side)))
  }

  claim every later in 0..result.size {
    every earlier in 0..later { result[earlier].order < result[later].order }
  }

  orders.allowed(@period_nm, wavelength, @index_on(side)).map(order => Route { side, order })
}

// Returns a beam's angle from the normal, in the medium that it travels in.
pub fn Foil.angle_degrees(self, beam: Beam, wavelength: Length) -> F64 {
  orders.angle_degrees(beam.order, @period_nm, wavelength, @index_on(beam.side))
}

// Lists the layers from the base outward. The base and the cover aren't layers.
pub fn Foil.layers(self) -> List<Layer> {
  @coatings.chunks_by(coating => coating.material).map(coats => Layer {
    material: coats[0].material,
    thickness: Nanometers.units(coats.sum(coat => coat.thickness_nm.units)),
  })
}

// Lists the media from the bottom up, which are the base, each layer and the cover.
pub fn Foil.media(self) -> List<Drude> {
  var media: List<Drude> = [material.clear(@base_index)]
  for layer in @layers() { media.push(layer.material.drude()) }
  media.push(material.clear(@cover_index))
  media
}

pub fn Foil.has_metal(self) -> Bool {
  @coatings.any(coating => coating.material.drude().is_metal())
}
