// A product, and what it takes to fit its category.
import server/store
import ./attributes { Attribute }
import ./texts { SavedText }
import ./tree { Need }
import ./values { Value }
import ./words

const sku_bytes = ascii_set_where(byte => byte is 'A'..='Z' | '0'..='9' | '-' | '_')

pub type Sku = Text
  where 1 <= it.size <= 64 and it.bytes.all(byte => sku_bytes.has(byte)),
    "must be 1 to 64 capital letters, digits, - or _"

pub const max_values = 100

// `values` is by the attribute's key.
pub data Product { name: SavedText, category: Text, values: Map<Text, Value> }

pub type Products = store.Table<Text, Frozen<Product>, store.InMemory, ProductIndexes>  // by SKU

pub data ProductIndexes {
  category: store.Index<Text>,
  word: store.Index<Text>,
  held: store.Index<(Text, Text)>,  // a product's category, with each attribute that it has

  // All that `Value.suits` goes by: the attribute, whether there are several terms, and each term.
  // A number has the term "", which is never an option.
  value_shape: store.Index<(Text, Bool, Text)>,
}

pub spec fn has_shape(value: Value, has_several: Bool, term: Text) -> Bool {
  match value {
    :number(_) => not has_several and term == ""
    :terms(terms) => has_several == (terms.size > 1) and terms.has(term)
  }
}

pub ProductIndexes is store.Indexes<Text, Frozen<Product>> {
  fn add_keys(edit self, sku: Text, product: Frozen<Product>) {
    claim every key: Text {
      @category.has(key) == ((old @category).has(key) or key == product.category)
    }

    claim every category: Text, key: Text {
      @held.has((category, key))
        == ((old @held).has((category, key))
          or (category == product.category and product.values.has(key)))
    }

    claim every key: Text, has_several: Bool, term: Text {
      @value_shape.has((key, has_several, term))
        == ((old @value_shape).has((key, has_several, term))
          or (product.values.get(key) is some(value) and has_shape(value, has_several, term)))
    }

    @category.add(product.category)
    for word in words.of_product(product.name, sku) { @word.add(word) }
    for key, value in product.values {
      invariant every each_key: Text {
        @category.has(each_key) == ((old @category).has(each_key) or each_key == product.category)
      }

      invariant every category: Text, each_key: Text {
        @held.has((category, each_key))
          == ((old @held).has((category, each_key))
            or (category == product.category
              and product.values.has(each_key)
              and not _rest.has(each_key)))
      }

      invariant every each_key: Text, has_several: Bool, term: Text {
        @value_shape.has((each_key, has_several, term))
          == ((old @value_shape).has((each_key, has_several, term))
            or (not _rest.has(each_key)
              and product.values.get(each_key) is some(it)
              and has_shape(it, has_several, term)))
      }

      @held.add((product.category, key))
      add_shapes(edit @value_shape, key, value)
    }
  }
}

fn add_shapes(edit index: store.Index<(Text, Bool, Text)>, key: Text, value: Value) {
  claim every each_key: Text, has_several: Bool, term: Text {
    index.has((each_key, has_several, term))
      == ((old index).has((each_key, has_several, term))
        or (each_key == key and has_shape(value, has_several, term)))
  }

  match value {
    :number(_) => index.add((key, false, ""))
    :terms(terms) => for at, term in terms {
      invariant every each_key: Text, has_several: Bool, each_term: Text {
        index.has((each_key, has_several, each_term))
          == ((old index).has((each_key, has_several, each_term))
            or (each_key == key and has_several == (terms.size > 1) and terms[..at].has(each_term)))
      }

      index.add((key, terms.size > 1, term))
    }
  }
}

// What a category asks of its products, by the attribute's key.
pub type Form = Map<Text, Field>
pub data Field { attribute: Frozen<Attribute>, need: Need }

pub data Misfit { attribute: Text, fault: Fault }

pub table Fault | words: Literal {
  missing       | "is required"
  not_attached  | "isn't an attribute of the product's category"
  not_allowed   | "has a value that the attribute doesn't allow"
}

// Returns one way in which the product doesn't fit the form, if there is any.
pub fn Product.misfit(self, form: Form) -> Misfit? {
  claim (result is none)
    == ((every key, value in @values {
      form.get(key) is some(field) and value.suits(field.attribute.kind)
    }) and every key, field in form { field.need is :optional or @values.has(key) })

  for key, value in @values {
    field = form.get(key) else return Misfit { attribute: key, fault: :not_attached }
    if not value.suits(field.attribute.kind) {
      return Misfit { attribute: key, fault: :not_allowed }
    }
  }

  for key, field in form {
    if field.need is :required and not @values.has(key) {
      return Misfit { attribute: key, fault: :missing }
    }
  }

  none
}
