# A heart for a rope of ten around. The dots aren't painted, so they may be any color.
title = Hearts

c = #f7efe0 cream
r = #c4243c cherry
p = #f29cab rose

. c c c . c c c .
 c r r c c r r c
c r p r r r r r c
 c r r r r r r c
. c r r r r r c .
 . c r r r r c .
. . c r r r c . .
 . . c r r c . .
. . . c R c . . .
 . . . c c . . .
