// What a valid number is taken for. Its terms in the bounds file can make it low, high or a fill
// value. Otherwise it's usual, unless it's an outlier among the other processes' numbers.
pub type Kind = usual | outlier | low | high | fill
