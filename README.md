# Seamless Bead Ropes

`beadrope` wraps a painted motif around a crocheted bead rope, and plans a bracelet that closes
without a break in the pattern.
