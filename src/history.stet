// What a job's commands were heard to do. Only claims use this, to say what a watch's fields and a
// trial's timeline mean.
import ./stages { Mark }
import ./target { Event, Jobs }
import ./watch { Exited }

// An event, and the step in which it arrived.
pub data Heard { event: Event, at: Size }

pub spec fn stamped(events: [Event], at: Size) -> [Heard] {
  events.map(event => Heard { event, at })
}

pub spec fn events(heard: [Heard]) -> [Event] { heard.map(each => each.event) }

// All that `Jobs.wait` has reported so far to the function whose claim this is, in order.
pub spec fn reported() -> [Event] {
  Jobs.wait.calls.flat_map(call => if call.result is some(:ok(news)) { news } else { [] })
}

pub spec fn submit_exit(heard: [Heard]) -> Exited? {
  exits = heard.filter_map(each => {
    if each.event is :submit_exited(how) { Exited { how, at: each.at } } else { none }
  })

  exits.last()
}

pub spec fn cancel_exit(heard: [Heard]) -> Exited? {
  exits = heard.filter_map(each => {
    if each.event is :cancel_exited(how) { Exited { how, at: each.at } } else { none }
  })

  exits.last()
}

// Everything that was announced as a stage, in order.
pub spec fn announced(heard: [Heard]) -> [Mark] {
  heard.filter_map(each => if each.event is :stage(name) {
    Mark { name, at: each.at }
  } else {
    none
  })
}

// The job's own stages are those that were announced before its cleanup.
pub spec fn marks(heard: [Heard]) -> [Mark] {
  all = announced(heard)
  all[..all.find_where(mark => mark.name == "cleanup") else all.size]
}

pub spec fn cleanup_began(heard: [Heard]) -> Size? {
  announced(heard).first_where(mark => mark.name == "cleanup")?.at
}

pub spec fn second_exit(heard: [Heard]) -> Exited? {
  exits = heard.filter_map(each => {
    if each.event is :second_exited(how) { Exited { how, at: each.at } } else { none }
  })

  exits.last()
}

pub spec fn second_cleanup_began(heard: [Heard]) -> Size? {
  heard.first_where(each => each.event == :second_stage("cleanup"))?.at
}
