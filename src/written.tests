// Writes a generated plan as the planner would have.
import ./model_report { clock }
import ./plan { Mover, Plan, Speed, Stop }

pub fn write_plan(plan: Plan) -> Text {
  window = "from={clock(plan, 0)} due={clock(plan, plan.window.due)}"
  var text = "possession {window} limits={plan.limits.first}-{plan.limits.last}\n"

  // Backward, since a section's number has to decide its place, and not the order of the lines.
  for at, length in reverse plan.lengths {
    text += "section {plan.limits.first + at} length={length}m\n"
  }

  for mover in plan.movers { text += write_mover(plan, mover) }
  text
}

fn write_mover(plan: Plan, mover: Mover) -> Text {
  start = if mover.start == 0 { "" } else { " start={clock(plan, mover.start)}" }
  follows = mover.leader.map(id => " after={plan.movers[id].name}") else ""
  match mover.job {
    :crew(crew) => {
      stages = "setup={crew.setup}s work={crew.work}s clear={crew.clearing}s"
      abandon = crew.abandon_at.map(time => " abandon={clock(plan, time)}") else ""
      "crew {mover.name} site={crew.site.first}-{crew.site.last} {stages}{start}{abandon}{follows}\n"
    }
    :train(train) => {
      route = train.route.map(write_stop).join(",")
      "train {mover.name} route={route} speed={write_speed(train.speed)}{start}{follows}\n"
    }
  }
}

fn write_stop(stop: Stop) -> Text {
  if stop.unloading == 0 { "{stop.section}" } else { "{stop.section}({stop.unloading}s)" }
}

fn write_speed(speed: Speed) -> Text {
  if speed % 1_000_000 == 0 { "{speed / 1_000_000}km/h" } else { "{speed / 1_609_344}mph" }
}
