import ./helpers { call, lookup, shop_with_lookup }

type Step = hold_write | hold_lookup | answer(u8) | take_lookups | take_all

pub fn ids_of(held: HeldCalls) -> List<Int> { held.calls.keys().map(id => Int(id)) }

test "held calls come out as they would from a plain list" (steps: List<Step>) {
  var held = HeldCalls(), model = List<Call>()
  for id, step in steps {
    match step {
      :hold_write | :hold_lookup => {
        new = if step is :hold_write { call(id) } else { lookup(id) }
        held.add(new)
        model.push(new)
      }
      :answer(choice) => {
        answered = CallId(Int(choice) % (id + 1))
        at = model.find_where(it => it.id == answered)
        expect held.remove(answered) == at.map(position => model.swap_remove(position))
      }
      :take_lookups => {
        expect held.take_lookups(shop_with_lookup()) == model.filter(it => it.function == 1)
        model.retain(it => it.function != 1)
      }
      :take_all => {
        expect held.take_all() == model
        model.clear()
      }
    }

    expect ids_of(held) == model.map(it => Int(it.id))
  }
}
