//! Helpers that several of the test files use.

/// The strides of an array whose axes lie in memory in this order, from the slowest. Each pass of
/// its longest axis takes up at least `record` elements.
pub fn strides_of(shape: &[usize], order: &[usize], record: usize) -> Vec<i64> {
    let (mut strides, mut width) = (vec![0; shape.len()], 1);
    for &axis in order.iter().rev() {
        if Some(&shape[axis]) == shape.iter().max() {
            width = width.max(record);
        }
        strides[axis] = width as i64;
        width *= shape[axis];
    }
    strides
}
