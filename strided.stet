// Arithmetic on many-dimensional views of buffers that the caller owns.
