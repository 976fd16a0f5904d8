// Turns a writer's events into a reader's, by a plan that's worked out once for the pair.
import ./compatibility {
  can_read, copies, copies_in_default, copies_in_defaults, fills_several, is_absent, is_faithful,
  is_source,
}
import ./matching { Source, find_sources, is_match }
import ./mismatch { Mismatch, Problem }
import ./version { Field, Type, Value, fits }

// Widening leaves a number as it is, so only a record needs work. It has a step for each of the
// reader's fields.
type Plan = keep | rebuild(List<Step>)
type Step = use_field(at: Size, plan: Plan) | use_default

// Every field that's at fault, in the reader's order.
pub data Incompatible { mismatches: List<Mismatch> } where mismatches.size > 0

pub type Conversion {
  pub readonly writer: Frozen<Type>,
  pub readonly reader: Frozen<Type>,
  plan: Plan,
}
  claim can_read(@writer.value, @reader.value)
  claim is_plan_for(@plan, @writer.value, @reader.value)

spec fn is_plan_for(plan: Plan, writer: Type, reader: Type) -> Bool {
  :rebuild(steps) = plan else return reader is not :record(_) and can_read(writer, reader)
  :record(offered) = writer else return false
  :record(fields) = reader else return false
  steps.size == fields.size
    and every i in 0..steps.size { is_step_for(steps[i], offered, fields, fields[i]) }
}

spec fn is_step_for(step: Step, offered: [Field], fields: [Field], wanted: Field) -> Bool {
  match step {
    :use_field(at, plan) => is_source(offered, at, wanted)
      and not fills_several(offered, at, fields)
      and is_plan_for(plan, offered[at].type, wanted.type)
    :use_default => is_absent(offered, wanted) and wanted.default is not none
  }
}

pub fn between(writer: Frozen<Type>, reader: Frozen<Type>) -> Conversion fails Incompatible {
  claim succeeds == can_read(writer.value, reader.value)
  claim if succeeds { result.writer == writer and result.reader == reader }

  Conversion { writer, reader, plan: plan_type(writer.value, reader.value) }
}

pub fn Conversion.convert(self, sent: Value) -> Value {
  proved require fits(sent, @writer.value)
  claim fits(result, @reader.value)
  claim is_faithful(sent, @writer.value, result, @reader.value)

  // However fields are matched, a value that was sent once doesn't arrive twice.
  claim every simple: Value {
    copies(simple, result) <= copies(simple, sent) + copies_in_defaults(simple, @reader.value)
  }

  follow(@plan, sent, @writer.value, @reader.value)
}

fn follow(plan: Plan, sent: Value, writer: Type, reader: Type) -> Value {
  proved require is_plan_for(plan, writer, reader) and fits(sent, writer)
  claim fits(result, reader)
  claim is_faithful(sent, writer, result, reader)
  claim every simple: Value {
    copies(simple, result) <= copies(simple, sent) + copies_in_defaults(simple, reader)
  }

  :rebuild(steps) = plan else return sent
  (:record(sent_values), :record(offered), :record(fields)) =
    (sent, writer, reader) else panic("only records are rebuilt")
  var values = List<Value>()

  // Each value is struck off as it's handed on, and no later step needs it.
  spec var left = sent_values
  for i, step in steps {
    invariant values.size == i and left.size == sent_values.size
    invariant every j in i..steps.size {
      if steps[j] is :use_field(at, _) { left[at] == sent_values[at] }
    }

    invariant every simple: Value {
      values.sum(value => copies(simple, value)) + left.sum(value => copies(simple, value))
        <= copies(simple, sent) + fields[..i].sum(field => copies_in_default(simple, field))
    }

    if step is :use_field(at, _) {
      spec left = left.with_item_at(at, :record([]))
    }

    values.push(match step {
      :use_field(at, inner) => follow(inner, sent_values[at], offered[at].type, fields[i].type)
      :use_default => fields[i].default else panic("the plan found a default")
    })
  }

  :record(values)
}

fn plan_type(writer: Type, reader: Type) -> Plan fails Incompatible {
  claim succeeds == can_read(writer, reader)
  claim if succeeds { is_plan_for(result, writer, reader) }

  match (writer, reader) {
    (:boolean, :boolean) | (:text, :text) => :keep
    (:number(narrow), :number(wide)) => {
      if not narrow.widens_to(wide) { fail because(:narrowed(narrow.name, wide.name)) }
      :keep
    }
    (:record(offered), :record(fields)) => :rebuild(plan_record(offered, fields))
    else => fail because(:different_kinds(writer.kind(), reader.kind()))
  }
}

fn because(take problem: Problem) -> Incompatible {
  Incompatible { mismatches: [Mismatch { problem }] }
}

fn plan_record(offered: [Field], fields: [Field]) -> List<Step> fails Incompatible {
  claim succeeds == every wanted in fields { can_fill(offered, fields, wanted) }
  claim if succeeds {
    result.size == fields.size
      and every i in 0..fields.size { is_step_for(result[i], offered, fields, fields[i]) }
  }

  sources = find_sources(offered, fields)
  var steps = List<Step>(), mismatches = List<Mismatch>()
  for i, wanted in fields {
    invariant mismatches.is_empty() == every j in 0..i { can_fill(offered, fields, fields[j]) }

    step = plan_field(offered, sources[i], wanted, proof_only(fields)) catch incompatible {
      mismatches.extend(incompatible.mismatches)
      continue
    }

    steps.push(step)
  }

  if not mismatches.is_empty() { fail Incompatible { mismatches } }
  steps
}

fn plan_field(offered: [Field], source: Source, wanted: Field, fields: ProofOnly<[Field]>) -> Step
    fails Incompatible {
  proved require is_match(source, offered, fields, wanted)
  claim succeeds == can_fill(offered, fields, wanted)
  claim if succeeds { is_step_for(result, offered, fields, wanted) }

  match source {
    :found(at) => {
      plan = plan_type(offered[at].type, wanted.type) catch inner {
        fail inner.within(offered[at].name, wanted.name)
      }

      :use_field(at, plan)
    }
    :shared(at) => fail because(:shared_source).within(offered[at].name, wanted.name)
    :absent => {
      if wanted.default is none { fail because(:missing).within(wanted.name, wanted.name) }
      :use_default
    }
    :several(first, second) => {
      problem = Problem.ambiguous(offered[first].name, offered[second].name)
      fail because(problem).within(wanted.name, wanted.name)
    }
  }
}

fn Incompatible.within(self, writer_name: Str, reader_name: Str) -> Incompatible {
  Incompatible { mismatches: @mismatches.map(each => each.within(writer_name, reader_name)) }
}

spec fn can_fill(offered: [Field], fields: [Field], wanted: Field) -> Bool {
  (is_absent(offered, wanted) and wanted.default is not none) or any at in 0..offered.size {
    is_source(offered, at, wanted)
      and not fills_several(offered, at, fields)
      and can_read(offered[at].type, wanted.type)
  }
}
