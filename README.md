# Strided
Adds, multiplies, converts and reduces many-dimensional views of raw buffers, for a caller in Rust.
