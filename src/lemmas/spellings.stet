// The lemmas about respelling a suffix one extension at a time.
part of spellings

pub proof fn sidecar_follows(spellings: Spellings, photo: Str, sidecar: Str) {
  require spells_out(sidecar, photo)
  claim spells_out(spellings.respelled(sidecar), spellings.respelled(photo))

  parts_join(photo.bytes, '.', sidecar.bytes[photo.size + 1..])
  spec first = spellings.respelled(photo).bytes
  spec second = spellings.respelled(sidecar).bytes
  prove second.parts('.')[..first.parts('.').size] == first.parts('.')
  joining_keeps_the_start(second.parts('.'), first.parts('.').size)
}

proof fn splitting_undoes_joining(parts: [[u8]]) {
  require parts.size > 0, every part in parts { not part.has('.') }
  claim parts.join(".").parts('.') == parts

  last = parts.size - 1
  if last > 0 { splitting_undoes_joining(parts[..last]) }
}

proof fn joining_keeps_the_start(parts: [[u8]], count: Int) {
  require 0 < count < parts.size
  claim parts.join(".").starts_with(parts[..count].join(".") + ['.'])

  if count < parts.size - 1 { joining_keeps_the_start(parts[..parts.size - 1], count) }
}
