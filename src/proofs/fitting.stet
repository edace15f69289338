part of fitting

// Whether the kind allows a value that the index has under this shape.
spec fn allows_shape(kind: Kind, is_number: Bool, has_several: Bool, term: Text) -> Bool {
  match kind {
    :number(_) => is_number
    :yes_no => not is_number and not has_several and term is "true" | "false"
    :choice(choice) => not is_number
      and (choice.multiple or not has_several)
      and choice.options.any(option => option == term)
  }
}

// The kind allows each shape with this term that some product has.
spec fn is_cleared(state: State, attribute: Text, kind: Kind, term: Text) -> Bool {
  every sku: Text, has_several: Bool {
    if state.products.row(sku)?.values.get(attribute) is some(value)
        and has_shape(value, has_several, term) {
      allows_shape(kind, term == "", has_several, term)
    }
  }
}

proof fn shapes_decide(value: Value, kind: Kind) {
  require every has_several: Bool, term: Text {
    if has_shape(value, has_several, term) {
      allows_shape(kind, value is :number(_), has_several, term)
    }
  }

  claim is_allowed(value, kind)
}
