# Two flowers and their leaves. The capital letters pin the flowers' eyes.
title = Forget-me-nots

n = #1d2b53 midnight
b = #7fb8f0 sky blue
g = #4fa56b leaf green
y = #ffd23f yellow

 n n n n n n
n n b b n n n
 n b Y b n n
n n b b n g n
 n g n n g n
n g n b b n n
 n n b Y b n
n n n b b n n
 n n n n g n
