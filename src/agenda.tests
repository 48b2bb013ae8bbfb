type Second = Int where 0 <= it <= 5  // With so few, appointments often tie.
type Step = add(Second) | take_due(Second)

test "appointments come out once each, when they're due, earliest first" (steps: List<Step>) {
  start = Clock.monotonic()
  var agenda = Agenda.new<Int>(), model = List<Appointment<Int>>()
  for item, step in steps + List.filled(steps.size, Step.take_due(5)) {
    match step {
      :add(second) => {
        appointment = Appointment<Int> { due: start + 1s * second, item }
        agenda.add(appointment)
        model.push(appointment)
        model.sort_by(each => each.due)
      }
      :take_due(second) => {
        now = start + 1s * second
        due = agenda.first_due(now)
        expect due == model.first_where(each => each.due <= now)
        if due is some(first) {
          agenda.remove_first(first)
          model.remove(0)
        }
      }
    }
  }

  expect agenda.appointments.is_empty() and agenda.queue.is_empty()
}
