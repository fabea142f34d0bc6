// Gathers the shares of the extra shifts into one bill for each group.
import ./money { Usd }
import ./overtime { Shift }
import ./sites { ExtraShift }
import ./spellings

// A group's share of one extra shift. Here and in a bill, `premium` is the part that's owed to
// premium days.
pub data Line { group: Text, building: Text, shift: Shift, amount: Usd, premium: Usd }

pub data Bill { group: Text, lines: List<Line>, total: Usd, premium: Usd }

pub spec fn cents_owed(group: Text, extras: [ExtraShift]) -> Int {
  extras.sum(extra => extra.shares.sum(share => if share.group == group {
    share.amount.units
  } else {
    0
  }))
}

// A line for every share of every shift, in order.
pub spec fn every_line(extras: [ExtraShift]) -> [Line] {
  extras.flat_map(extra => extra.shares.map(share => Line {
    group: share.group,
    building: extra.building,
    shift: extra.shift,
    amount: share.amount,
    premium: share.premium,
  }))
}

// True if the bill lists its group's shares and no others, each with its own shift and building,
// and its premium is theirs.
pub spec fn Bill.is_itemized_from(self, extras: [ExtraShift]) -> Bool {
  @lines == every_line(extras).filter(line => line.group == @group)
    and @premium.units == @lines.sum(line => line.premium.units)
}

// True if each bill is its group's own shares, and the bills add up to what the shifts cost.
pub spec fn are_right_for(all_bills: [Bill], extras: [ExtraShift]) -> Bool {
  all_bills.sum(bill => bill.total.units) == extras.sum(extra => extra.cost.units)
    and every bill in all_bills {
      bill.total.units == cents_owed(bill.group, extras) and bill.is_itemized_from(extras)
    }
}

// Returns the bills in order of name. Each of the `groups` gets one, even if it owes nothing.
pub fn bills(groups: [Text], extras: [ExtraShift]) -> List<Bill> {
  claim are_right_for(result, extras)
  claim every group in groups { result.count(bill => bill.group == group) == 1 }
  claim every bill in result { not bill.lines.is_empty() or groups.has(bill.group) }

  all_lines = lines_of(extras)
  by_group = all_lines.group_by(line => line.group)
  owing = by_group.entry_list().map(entry => bill_of(entry.key, entry.value))
  unbilled = Set.of(groups.filter(group => not by_group.has(group))).keys()
  clear = unbilled.map(group => bill_of(group, []))
  proof sum_by_groups(all_lines, line => line.group, by_group, line => line.amount.units)
  prove owing.sum(bill => bill.total.units) == all_lines.sum(line => line.amount.units)
  prove every bill in clear { bill.total == 0 and not by_group.has(bill.group) }
  prove clear.sum(bill => bill.total.units) == 0
  prove every bill in owing {
    bill.lines == all_lines.filter(line => line.group == bill.group)
  }

  prove every bill in clear {
    bill.lines == all_lines.filter(line => line.group == bill.group)
  }

  prove every bill in owing + clear { bill.total.units == cents_owed(bill.group, extras) } by {
    total_of_own_lines(all_lines, bill.group)
  }

  prove every group in groups { (owing + clear).count(bill => bill.group == group) == 1 } by {
    one_bill_each(owing, by_group.keys(), group)
    one_bill_each(clear, unbilled, group)
  }

  (owing + clear).sorted_by(bill => spellings.key(bill.group))
}

fn bill_of(group: Text, lines: [Line]) -> Bill {
  // These are only steps toward the claims of `bills`.
  claim result.group == group and result.lines == lines
  claim result.total.units == lines.sum(line => line.amount.units)
  claim result.premium.units == lines.sum(line => line.premium.units)

  Bill {
    group,
    lines,
    total: lines.sum(line => line.amount),
    premium: lines.sum(line => line.premium),
  }
}

fn lines_of(extras: [ExtraShift]) -> List<Line> {
  // These are only steps toward the claims of `bills`.
  claim result == every_line(extras)
  claim result.sum(line => line.amount.units) == extras.sum(extra => extra.cost.units)
  claim every group: Text {
    result.sum(line => if line.group == group { line.amount.units } else { 0 })
      == cents_owed(group, extras)
  }

  var lines = List<Line>()
  for extra in extras {
    lines += extra.shares.map(share => Line {
      group: share.group,
      building: extra.building,
      shift: extra.shift,
      amount: share.amount,
      premium: share.premium,
    })
  }

  lines
}

// The rest of this file is only steps in the proof of `bills`.

proof fn one_bill_each(all_bills: [Bill], names: [Text], group: Text) {
  require all_bills.map(bill => bill.group) == names
  require every i in 0..names.size {
    every j in 0..i { names[i] != names[j] }
  }

  claim all_bills.count(bill => bill.group == group) == Int(names.has(group))
}

proof fn total_of_own_lines(lines: [Line], group: Text) {
  claim lines.filter(line => line.group == group).sum(line => line.amount.units)
    == lines.sum(line => if line.group == group { line.amount.units } else { 0 })
}
