at [2.8125, 51.0], moving [0.1875, -15.0]
at [9.0625, 35.6875], moving [-0.0625, -14.6875]
at [20.46875, 20.375], moving [0.03125, -14.375]
still [7, 250, 255]: the answer at [1] doesn't fit the output's element type
still [7, 250, 255]: the output may overwrite an input before it's read
