// Finds which of a writer's fields is a reader's. It goes through an index of names, because the
// broker serves nobody else while it plans a new version's conversions.
import ./compatibility { fills_several, is_absent, is_source, share_a_name }
import ./version { Field }

// For each current or former name, the positions of the fields that go by it.
type NameIndex = Map<Text, List<Size>>

spec fn is_index_of(index: NameIndex, fields: [Field]) -> Bool {
  every name: Text {
    every at: Size {
      is_listed(index, name, at) == (at < fields.size and goes_by(fields[at], name))
    }
  }
}

spec fn is_listed(index: NameIndex, name: Str, at: Int) -> Bool {
  index.get(name) is some(positions) and positions.has(at)
}

spec fn goes_by(field: Field, name: Str) -> Bool {
  field.name == name or field.former_names.has(name)
}

fn index_names(fields: [Field]) -> NameIndex {
  claim is_index_of(result, fields)

  var index = NameIndex()
  for at, field in fields { add_field(edit index, field, at) }

  index
}

fn add_field(edit index: NameIndex, field: Field, at: Size) {
  claim every name: Text {
    every i: Size {
      is_listed(index, name, i)
        == (is_listed(old index, name, i) or (i == at and goes_by(field, name)))
    }
  }

  index.get_or_insert(field.name, []).push(at)
  for done, former in field.former_names {
    invariant every name: Text {
      every i: Size {
        is_listed(index, name, i)
          == (is_listed(old index, name, i)
            or (i == at and (name == field.name or field.former_names[..done].has(name))))
      }
    }

    index.get_or_insert(former, []).push(at)
  }
}

// `shared` is a source that another of the reader's fields has too.
pub type Source = found(Size) | shared(Size) | absent | several(Size, Size)

// Whether this is the right answer for `wanted`, which is one of the reader's `fields`.
pub spec fn is_match(source: Source, offered: [Field], fields: [Field], wanted: Field) -> Bool {
  (source is :absent) == is_absent(offered, wanted)
    and (if source is :found(at) {
      is_source(offered, at, wanted) and not fills_several(offered, at, fields)
    })
    and every at in 0..offered.size {
      if is_source(offered, at, wanted) and not fills_several(offered, at, fields) {
        source == :found(at)
      }
    }
}

// Returns the source of each of the reader's fields.
pub fn find_sources(offered: [Field], fields: [Field]) -> List<Source> {
  claim result.size == fields.size
  claim every i in 0..fields.size { is_match(result[i], offered, fields, fields[i]) }

  index = index_names(offered)
  var sources = List<Source>(), uses = List.filled(offered.size, 0)
  for done, wanted in fields {
    invariant sources.size == done and uses.size == offered.size
    invariant every i in 0..done {
      (sources[i] is :absent) == is_absent(offered, fields[i]) and every at: Size {
        (sources[i] == :found(at)) == is_source(offered, at, fields[i])
      }
    }

    invariant every at in 0..offered.size {
      uses[at] >= 0
        and (uses[at] > 0) == (any i in 0..done { is_source(offered, at, fields[i]) })
        and (uses[at] > 1) == fills_several(offered, at, fields[..done])
    }

    source = find_source(offered, index, wanted)
    if source is :found(at) { uses[at] += 1 }
    sources.push(source)
  }

  sources.map(source => if source is :found(at) and uses[at] > 1 { :shared(at) } else { source })
}

fn find_source(offered: [Field], index: NameIndex, wanted: Field) -> Source {
  proved require is_index_of(index, offered)
  claim (result is :absent) == is_absent(offered, wanted)
  claim if result is :found(at) { is_source(offered, at, wanted) }
  claim every i in 0..offered.size {
    if is_source(offered, i, wanted) { result == :found(i) }
  }

  related = related_fields(index, wanted)
  prove every at in related { at < offered.size and share_a_name(offered[at], wanted) }
  prove every at in 0..offered.size {
    if share_a_name(offered[at], wanted) { related.has(at) }
  }

  if related.filter(at => offered[at].name == wanted.name).min() is some(at) { return :found(at) }
  (some(first), some(last)) = (related.min(), related.max()) else return :absent
  if first == last { :found(first) } else { :several(first, last) }
}

fn related_fields(index: NameIndex, wanted: Field) -> List<Size> {
  claim every at: Size {
    result.has(at)
      == (is_listed(index, wanted.name, at)
        or any name in wanted.former_names { is_listed(index, name, at) })
  }

  var related = List<Size>()
  if index.get(wanted.name) is some(positions) { related.extend(positions) }
  for name in wanted.former_names {
    if index.get(name) is some(positions) { related.extend(positions) }
  }

  related
}
