import ./model { Marks, Narrow }
import ./motif
import ./rope { Rope }

type Short = Int where 1 <= it <= 8

test "a length has the same outcome, however often and in whatever order it's asked for" (
  marks: Marks,
  around: Narrow,
  lengths: List<Short>,
) {
  painting = model.paint(marks, around)
  var folds = Folds(Rope { around }.wrap(motif.parse(painting.source)))
  for length in lengths {
    loses_color = not painting.lost_colors(painting.settle(length)).is_empty()
    expect folds.outcome(length)
      == painting.fewest_changes(length).map(changes => Outcome { changes, loses_color })
  }
}
