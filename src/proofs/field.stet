// Why a condition on a field behaves as the condition inside it does.

part of stretches

proof fn value_joins<T, V>(field: fn(T) -> V, item: T, value: V) {
  require identical(value_of(field, item), [value])
  claim every others: [T] {
    identical(values_of(field, others + [item]), values_of(field, others) + [value])
  }

  claim every others: [T] {
    identical(values_of(field, [item] + others), [value] + values_of(field, others))
  }
}

proof fn values_line_up<T, V>(field: fn(T) -> V, items: [T]) {
  require every item in items { value_of(field, item).size == 1 }
  claim values_of(field, items).size == items.size
  claim every at, item in items {
    identical(values_of(field, items)[at], value_of(field, item)[0])
  }
}

proof fn field_keeps_to<T, V, C: Condition of V>(mapped: Mapped<T, V, C>, direction: Direction) {
  require keeps_to(mapped.inner, direction)
  claim keeps_to(mapped, direction)

  prove every outer: [T] {
    every end in 0..=outer.size {
      every start in 0..=end {
        if not outer.any(item => mapped.refuses(item))
            and direction.has_turned(mapped.is_met_by(outer[start..end])) {
          direction.has_turned(mapped.is_met_by(outer))
        }
      }
    }
  } by {
    values = values_of(mapped.field, outer)
    values_line_up(mapped.field, outer)
    values_line_up(mapped.field, outer[start..end])
    prove identical(values_of(mapped.field, outer[start..end]), values[start..end])
  }
}
