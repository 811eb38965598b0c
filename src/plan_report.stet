// Puts a morning's plan into words and tables.
import unicode
import ./fleet { BatchLog, State }
import ./fleet_writer
import ./morning { Plan, Step }
import ./planner { Policy }
import ./stripes { Ladder }
import ./timetable { Trouble }
import ./wording { date, rate, size, stripe }

pub fn report(logs: [BatchLog], policy: Policy, plan: Plan) -> Text {
  sections = [
    "Orders for {date(plan.today)}\n{orders_table(logs, policy.ladder, plan.steps)}",
    "Stripe lines for tomorrow\n{lines_table(logs, plan.steps)}",
    "Retreats ahead\n{retreats_table(logs, policy.ladder, plan)}",
    "Summary\n{summary(logs, policy, plan)}",
  ]

  sections.join("\n")
}

fn orders_table(logs: [BatchLog], ladder: Ladder, steps: [Step]) -> Text {
  var rows: List<List<Text>> = [["batch", "from", "to", "bytes", "note"]]
  for step in steps {
    name = logs[step.batch].name
    from = stripe(ladder, step.before.width)
    if step.before.conversion is some(work) and step.dropped is some(reason) {
      rows.push([name, from, stripe(ladder, work.to), "0", wording.drop_note(reason)])
    }

    if step.goal != step.before.width {
      rows.push([name, from, stripe(ladder, step.goal), "{step.bytes}", work_note(step)])
    }
  }

  if rows.size == 1 { return "none\n" }
  unicode.format_table(rows, [:left, :right, :right, :right])
}

fn work_note(step: Step) -> Text {
  if step.bytes == 0 { return "paused" }
  wording.purpose(step.before.width, step.goal, step.days_in_hand)
}

fn lines_table(logs: [BatchLog], steps: [Step]) -> Text {
  var rows = List<List<Text>>()
  for step in steps {
    if step.after == step.before { continue }
    rows.push([logs[step.batch].name, fleet_writer.stripe_line(State.in_service(step.after))])
  }

  if rows.is_empty() { return "none\n" }
  unicode.format_table(rows, [])
}

fn retreats_table(logs: [BatchLog], ladder: Ladder, plan: Plan) -> Text {
  var rows: List<List<Text>> = [
    ["batch", "stripe", "ceiling", "safe up to", "to move", "due", "start by", "note"],
  ]
  for row in plan.ahead.rows {
    rows.push([
      logs[row.batch].name,
      stripe(ladder, row.width),
      rate(row.ceiling),
      rate(ladder.tolerance(row.width)),
      size(F64(row.bytes)),
      date(plan.today + row.due),
      if row.start_by is some(day) { date(plan.today + day) } else { "under way" },
      lateness(row.days_late),
    ])
  }

  for each in plan.ahead.stranded {
    name = logs[each.batch].name
    rows.push([
      name,
      stripe(ladder, each.width),
      "-",
      "-",
      "-",
      "-",
      "-",
      trouble_note(each.trouble),
    ])
  }

  if rows.size == 1 { return "none\n" }
  unicode.format_table(rows, [:left, :right, :right, :right, :right])
}

table trouble_note(trouble: Trouble) -> Str {
  :too_few_drives   => "too few drives"
  :failing_too_fast => "failing too fast"
}

fn lateness(days: i128) -> Text {
  if days == 0 { return "" }
  if days == 1 { "1 day late" } else { "{days.text().with_commas()} days late" }
}

fn summary(logs: [BatchLog], policy: Policy, plan: Plan) -> Text {
  in_service = plan.steps.size
  moved = size(F64(plan.steps.sum(step => step.bytes)))
  traffic = if policy.freezes.frozen_through(plan.today) is some(last) {
    "{moved}, frozen through {date(last)}"
  } else {
    "{moved} of the {size(F64(policy.allowance))} allowed"
  }

  unicode.format_table(
    [
      [
        "batches",
        "{in_service.with_commas()} in service, {(logs.size - in_service).with_commas()} retired",
      ],
      ["traffic today", traffic],
      ["allowance needed", plan.ahead.allowance_needed?.text() else "none"],
    ],
    [],
  )
}
