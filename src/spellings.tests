fn tiff_as_tif() -> Spellings {
  var spellings = Spellings.new()
  spellings.add("TIF", "TIF")
  spellings.add("Tiff", "TIF")
  spellings
}

test "each listed extension of a suffix is respelled, in any case" {
  tiff = each("tif", "TIF", "tiff", "TIFF", "tIfF")
  expect tiff_as_tif().respelled(".{tiff}") == ".TIF"
  expect tiff_as_tif().respelled(".{tiff}.Xmp") == ".TIF.Xmp"
  expect tiff_as_tif().respelled(".{tiff}..b.{tiff}.") == ".TIF..b.TIF."
}

test "other extensions stay as they are" {
  suffix = each("", ".", ".NEF", ".tiffs", ".atif", ".ti.f", ".tif ", ".tíf", ".E\u{301}.Xmp")
  expect tiff_as_tif().respelled(suffix) == suffix
  expect Spellings.new().respelled(suffix) == suffix
}
