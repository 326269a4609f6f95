// Facts about the format, for the proofs of the writer and the reader.
part of image

proof fn sectors_are_apart(shape: Geometry, first: Address, second: Address) {
  claim if shape.has(first) and shape.has(second) and first != second {
    (offset_of(shape, first) - offset_of(shape, second)).abs() >= shape.sector_size
  }
}
