// The motifs that the tests of the command paint.

// A spiral stripe, with one stray bead.
pub const stripe = """
  title = Stripe
  w = white
  r = #c00 poppy
  b = blue

   r w w r w b
  w R w w r w w
  """

// The same as examples/forget-me-nots.txt.
pub const flowers = """
  # Two flowers and their leaves. The capital letters pin the flowers' eyes.
  title = Forget-me-nots

  n = #1d2b53 midnight
  b = #7fb8f0 sky blue
  g = #4fa56b leaf green
  y = #ffd23f yellow

   n n n n n n
  n n b b n n n
   n b Y b n n
  n n b b n g n
   n g n n g n
  n g n b b n n
   n n b Y b n
  n n n b b n n
   n n n n g n
  """

// The same as examples/hearts.txt.
pub const hearts = """
  # A heart for a rope of ten around. The dots aren't painted, so they may be any color.
  title = Hearts

  c = #f7efe0 cream
  r = #c4243c cherry
  p = #f29cab rose

  . c c c . c c c .
   c r r c c r r c
  c r p r r r r r c
   c r r r r r r c
  . c r r r r r c .
   . c r r r r c .
  . . c r r r c . .
   . . c r r c . .
  . . . c R c . . .
   . . . c c . . .
  """

// A lopsided figure, with a pin in its corner.
pub const flag = """
  title = Flag
  w = white
  r = red
  b = blue

  r b b w w
   r b w w
  r w w w w
   R w w w
  """

// One gold bead among 17 red ones, and no background.
pub const gold = """
  w = white
  r = red
  g = gold

  r r r r r r
   r r g r r r
  r r r r r r
  """

// At three around, the gold bead lands on the pin.
pub const wide = """
  w = white
  r = red
  g = gold

   R w w
  r w w r g
  """

// Red beads on white, with a few flecks of blue and gold. Black is listed, but not painted.
pub const flecked = """
  title = Flecked
  w = white
  r = red
  b = blue
  y = gold
  k = black

  w w r w w r
   w r w w b w
  w r w w r w
   r w w y w w
  b w w r w w
  """

// Bands of red and white with one gold bead, 33 rows long.
pub const long_bands = """
  w = white
  r = red
  g = gold
  r w
   w w
  w w
   w r
  w r
   r r
  r r
   r w
  r w
   w w
  w w
   w r
  w g
   r r
  r r
   r w
  r w
   w w
  w w
   w r
  w r
   r r
  r r
   r w
  r w
   w w
  w w
   w r
  w r
   r r
  r r
   r w
  r w
  """

// Less tolerance or twist forces a wrist to change more of these, which the set is then allowed.
pub const speckles = """
  w = white
  r = red
  w w w
   w w w
  w w w
   w r w
  w r w
   w w w
  r w r
   w r w
  w w r
   w w r
  r w r
  """

// A red figure with only dots around it.
pub const spot = """
  w = white
  r = red
   . . . . . .
  . . r r . .
   . r r r . .
  . . r r . .
   . . . . . .
  """

// Each color but the first has several words after its =.
pub const many_words = """
  w = white
  y = yellow green
  o = Orange Red
  s = light sky blue
  n = navy blue
  r = #c00 310
  w y o s n r
  """

// The title and the names have direction marks and a blank Braille pattern.
pub const pasted = """
  title = \u{202a}Sea glass\u{202c}
  w = white
  t = teal \u{200e}
  g = gold \u{2800}
  y = yellow green\u{200f}
  w t g y
  """
