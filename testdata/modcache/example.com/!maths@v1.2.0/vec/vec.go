package vec

type Vec struct{ X, Y, Z float32 }
