import ./clock { hour }
import ./sample

type Action = flush(u8) | open_or_shut(u8) | lay_again(u8) | wait(beats: u8) | speed_up

// Each of three streets has a routine flush, which is a few minutes away and mustn't slow the
// clock.
test "the clock crawls just while a hydrant runs that was opened by hand at this speed" (
  actions: List<Action>,
) {
  plan = Plan { flush_every: 1, flush_minutes: 50 }
  var village = sample.blank()
  for direction in Direction.all[..3] { _ = village.lay(:tank, direction, plan) }
  village.run(9 * hour - 5)

  var app = App.new(village), is_by_hand = List.filled(3, false)
  for action in actions.first_items(30) {
    if action is :flush(choice) | :open_or_shut(choice) | :lay_again(choice) {
      app.cursor = :end_of(choice % 3)
    }

    match action {
      :flush(choice) => {
        app.flush()
        is_by_hand[choice % 3] = true
      }
      :open_or_shut(choice) => {
        app.open_or_shut()
        is_by_hand[choice % 3] = app.village.streets[choice % 3].hydrant is :open
      }
      :lay_again(choice) => {
        app.dig_up()
        for direction in Direction.all[..3] { _ = app.village.lay(:tank, direction, plan) }
        is_by_hand.remove(choice % 3)
        is_by_hand.push(false)
      }
      :wait(beats) => for _ in 0..beats % 64 {
        app.beat()
        for at, street in app.village.streets {
          if street.hydrant is :shut { is_by_hand[at] = false }
        }

        expect (app.pace() is :crawl) == is_by_hand.has(true)
      }
      :speed_up => if app.pace() is :crawl | :walk {
        app.change_speed(1)
        is_by_hand = List.filled(3, false)
      }
    }

    expect (app.pace() is :crawl) == is_by_hand.has(true)
  }
}
