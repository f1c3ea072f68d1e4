// One layer of cartons. It only accepts a carton that keeps the stacking rules.
import ./cartons { Dimensions }
import ./geometry { Axis, Coordinate, Placement, Rectangle, Seam }
import ./rules { Rules, is_offset, is_supported, is_within, overlap, spares_weighed }
import ./weight_rules { total_weight }

pub type Layer {
  pub readonly space: Dimensions,  // The pallet's deck, and how high its load may be.
  pub readonly rules: Rules,
  pub readonly floor: Coordinate = 0,
  pub readonly below: List<Placement> = [],
  pub readonly placements: List<Placement> = [],
}
  // No carton overhangs, and no two overlap.
  claim every placement in @placements { placement.z == @floor and is_within(placement, @space) }
  claim every i in 0..@placements.size {
    every j in 0..i { not overlap(@placements[i], @placements[j]) }
  }

  // The cartons below don't reach into this layer.
  claim every lower in @below { rules.top(lower) <= @floor }

  // Above the deck, every carton has its share of support.
  claim every placement in @placements {
    @floor == 0 or is_supported(placement, @below, @rules.support_percent)
  }

  // An unweighed carton never rests on a weighed one.
  claim every placement in @placements { spares_weighed(placement, @below) }

  // Every seam is offset from the seams below.
  claim every a in @placements {
    every b in @placements { is_offset(a, b, @below, @rules.seam_offset) }
  }

// No crack runs on down through the layer below, which would leave the load standing as columns.
pub proof fn cracks_never_line_up(
  layer: Layer,
  upper: (Placement, Placement),
  lower: (Placement, Placement),
  across: Axis,
) {
  require layer.placements.has(upper.0), layer.placements.has(upper.1)
  require layer.below.has(lower.0), layer.below.has(lower.1)
  claim every along: Int, at: Int, under: Int {
    not rules.is_in_crack(upper.0, upper.1, across, at, along)
      or not rules.is_in_crack(lower.0, lower.1, across, under, along)
      or (at - under).abs() > layer.rules.seam_offset
  }

  // The rule on seams covers these four cartons.
  prove not rules.seams_clash(upper.0, upper.1, lower.0, lower.1, across, layer.rules.seam_offset)
}

pub fn Layer.first(space: Dimensions, rules: Rules) -> Layer { Layer { space, rules } }

// The height of the top of the tallest carton.
pub fn Layer.ceiling(self) -> Coordinate {
  claim @floor <= result
  claim every placement in @placements { rules.top(placement) <= result }

  var ceiling = @floor
  for placement in @placements { ceiling = max(ceiling, placement.top()) }
  ceiling
}

pub fn Layer.height(self) -> Int { @ceiling() - @floor }

pub fn Layer.known_weight(self) -> Int {
  claim result == total_weight(@placements)

  @placements.sum(placement => placement.carton.known_weight())
}

pub fn Layer.has_weighed_cartons(self) -> Bool {
  @placements.any(placement => placement.carton.is_weighed())
}

// Whether a carton of this size would fit in this layer if no other cartons mattered.
pub fn Layer.has_space_for(self, size: Dimensions) -> Bool {
  @floor + size.height <= @space.height
    and max(size.length, size.width) <= max(@space.length, @space.width)
    and min(size.length, size.width) <= min(@space.length, @space.width)
}

// An empty layer that lies on this one.
pub fn Layer.above(self) -> Layer {
  Layer { space: @space, rules: @rules, floor: @ceiling(), below: @placements }
}

// Adds a carton, unless that would break a rule.
pub fn Layer.add(edit self, placement: Placement) -> Bool {
  // A carton is refused only for one of these reasons.
  claim result
    == (placement.z == @floor
      and is_within(placement, @space)
      and (@floor == 0 or is_supported(placement, @below, @rules.support_percent))
      and spares_weighed(placement, @below)
      and every other in old @placements {
        not overlap(placement, other)
          and is_offset(placement, other, @below, @rules.seam_offset)
          and is_offset(other, placement, @below, @rules.seam_offset)
      })

  claim @placements == if result { old @placements + [placement] } else { old @placements }

  footprint = placement.footprint()
  fits = placement.z == @floor
    and placement.top() <= @space.height
    and footprint.x.to <= @space.length
    and footprint.y.to <= @space.width
    and @obstacle(footprint) is none
    and @supports(footprint)
    and (placement.carton.is_weighed() or not @is_over_weighed(footprint))
    and @placements.all(other => @interlocks(placement, other))

  if fits { @placements.push(placement) }
  fits
}

// Takes a carton out of this layer, or out of the one below. That only takes seams away, and
// nothing here rests on it, so the others still keep the rules.
pub fn Layer.remove(edit self, gone: Placement) {
  proved require not @rests_on(gone)
  claim @is_without(old self, gone)
  claim total_weight(@placements) <= total_weight(old @placements)

  if gone.z == @floor {
    @placements.retain(it => it != gone)
  } else {
    prove every upper in @placements {
      @floor == 0 or is_supported(upper, @below.filter(it => it != gone), @rules.support_percent)
    } by {
      keeps_its_support(self, upper, gone)
    }

    @below.retain(it => it != gone)
  }
}

pub spec fn Layer.rests_on(self, lower: Placement) -> Bool {
  @below.has(lower) and any upper in @placements { rules.contact_area(upper, lower) > 0 }
}

// This is `before`, except that the carton is neither in it nor below it.
pub spec fn Layer.is_without(self, before: Layer, gone: Placement) -> Bool {
  @space == before.space
    and @rules == before.rules
    and @floor == before.floor
    and @below == before.below.filter(it => it != gone)
    and @placements == before.placements.filter(it => it != gone)
}

pub proof fn keeps_its_support(layer: Layer, upper: Placement, gone: Placement) {
  require layer.placements.has(upper), not layer.rests_on(gone)
  claim layer.below.filter(it => it != gone).sum(it => rules.contact_area(upper, it))
    == layer.below.sum(it => rules.contact_area(upper, it))
}

// The footprint of a carton that's in the way of this one.
pub fn Layer.obstacle(self, footprint: Rectangle) -> Rectangle? {
  (try @placements.first_where(other => other.footprint().overlaps(footprint))).footprint()
}

pub fn Layer.supports(self, footprint: Rectangle) -> Bool {
  if @floor == 0 { return true }
  support = @below.sum(lower => @contact(footprint, lower))
  100 * support >= @rules.support_percent * footprint.area()
}

// The area over which a carton of this layer would touch each of those below.
pub fn Layer.contacts(self, footprint: Rectangle) -> List<Int> {
  @below.map(lower => @contact(footprint, lower))
}

fn Layer.contact(self, footprint: Rectangle, lower: Placement) -> Int {
  if lower.top() == @floor { footprint.shared_area(lower.footprint()) } else { 0 }
}

// Whether the deck or some carton below could take an unweighed one.
pub fn Layer.takes_unweighed(self) -> Bool {
  @floor == 0 or @below.any(lower => lower.top() == @floor and not lower.carton.is_weighed())
}

fn Layer.is_over_weighed(self, footprint: Rectangle) -> Bool {
  @below.any(lower => lower.carton.is_weighed() and @contact(footprint, lower) > 0)
}

// Whether this seam would be too near one below.
pub fn Layer.has_seam_below(self, seam: Seam) -> Bool {
  claim result == any c in @below {
    any d in @below {
      c.footprint().seam_toward(d.footprint(), seam.across) is some(under)
        and under.runs_near(seam, @rules.seam_offset)
    }
  }

  offset = @rules.seam_offset

  // The first test only saves time, since few cartons are near this seam.
  @below.any(
    lower => lower.footprint().has_side_near(seam, offset)
      and @below.any(
        other => lower.footprint().seam_toward(other.footprint(), seam.across) is some(under)
          and under.runs_near(seam, offset)
      )
  )
}

// Whether two cartons of this layer can face each other.
fn Layer.interlocks(self, a: Placement, b: Placement) -> Bool {
  claim result
    == (is_offset(a, b, @below, @rules.seam_offset) and is_offset(b, a, @below, @rules.seam_offset))

  @can_face(a, b, :x) and @can_face(a, b, :y) and @can_face(b, a, :x) and @can_face(b, a, :y)
}

fn Layer.can_face(self, a: Placement, b: Placement, across: Axis) -> Bool {
  claim result == every c in @below {
    every d in @below {
      not rules.seams_clash(a, b, c, d, across, @rules.seam_offset)
    }
  }

  not (a.footprint().seam_toward(b.footprint(), across) is some(seam) and @has_seam_below(seam))
}
