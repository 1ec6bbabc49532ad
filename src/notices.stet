// What the maker should know before she strings a plan: what was repainted, and each warning.
import ./design { Design }
import ./motif { ColorId, Motif, background }
import ./repaint { Repaint }

pub type Notice =
  | repainted(Repaint)
  | pins_left(Repaint)  // If she has run out of a color, she needs to know that its pins take it.
  | too_wide            // This and the next cause changes that no sequence can avoid.
  | too_long
  | no_background
  | lost(ColorId)

// In the order that they're shown.
pub fn find(design: Design, repaints: [Repaint]) -> List<Notice> {
  claim every repaint in repaints { result.has(:repainted(repaint)) }
  claim if lacks_background(design) { result.has(:no_background) }
  claim every color in design.lost_colors { result.has(:lost(color)) }

  var found = repaints.map(repaint => Notice.repainted(repaint))
  found.extend(repaints.filter(it => it.pins_left > 0).map(repaint => Notice.pins_left(repaint)))
  if is_too_wide(design) { found.push(:too_wide) }
  if is_too_long(design) { found.push(:too_long) }
  if lacks_background(design) { found.push(:no_background) }
  found + design.lost_colors.map(color => Notice.lost(color))
}

fn is_too_wide(design: Design) -> Bool {
  Set.of(design.demands.map(demand => demand.at)).size < design.demands.size
}

fn is_too_long(design: Design) -> Bool {
  span = design.span()
  design.members.any(member => span > member.bracelet.bead_count())
}

// A background that's painted and isn't strung is a lost color, and is told of as one.
pub fn lacks_background(design: Design) -> Bool {
  not design.sequence().has(background)
    and design.demands.all(demand => demand.bead.color != background)
}

pub fn Notice.line(self, painting: Motif) -> Text {
  match self {
    :repainted(pair) =>
      "{pair.count.with_noun("bead")} repainted from {painting.name_of(pair.from)} "
        + "to {painting.name_of(pair.to)}"
    :pins_left(pair) =>
      "{pair.pins_left.with_noun("bead")} pinned {painting.name_of(pair.from)} can't be repainted"
    :too_wide => "The motif is wider than the rope, so it overlaps itself"
    :too_long => "The motif is longer than the bracelet, so it overlaps itself"
    :no_background => "The rope has no {painting.name_of(background)}, "
      + "so paint some if the motif needs a background"
    :lost(color) => "Every bead painted {painting.name_of(color)} has changed"
  }
}
