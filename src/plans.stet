// Which subscriptions each hold, move and forward in a book applies to.
import time { Date }
import ./book { Title, follow_editions, follow_histories }
import ./history
import ./subscription { Detour, Order, Subscription }

// A line of the book that holds or redirects a mailbox's papers. If `only` is none, it's for every
// title.
pub data Plan { line: Int, home: Size, only: Size?, detour: Detour }

pub spec fn Plan.is_for(self, order: Order) -> Bool {
  @home == order.home and (@only else order.title) == order.title
}

fn Plan.covers(self, title: Size) -> Bool { @only is none or @only == title }

// Returns whether there's a subscription for each order, with the plans that are for it and no
// others.
pub spec fn carry_out(papers: [Subscription], orders: [Order], plans: [Plan]) -> Bool {
  papers.size == orders.size and every at, paper in papers {
    paper.order == orders[at] and paper.detours == detours_for(orders[at], plans)
  }
}

spec fn detours_for(order: Order, plans: [Plan]) -> [Detour] {
  plans.filter(plan => plan.is_for(order)).map(plan => plan.detour)
}

// Returns whether a plan is for no order, or sends a paper somewhere other than an earlier one
// does.
spec fn is_faulty(plan: Plan, earlier: [Plan], orders: [Order]) -> Bool {
  not orders.any(order => plan.is_for(order)) or any order in orders {
    plan.is_for(order) and detours_for(order, earlier).any(other => other.clashes_with(plan.detour))
  }
}

pub type Refusal = unused(line: Int) | clash(line: Int, earlier_line: Int)

// `mailboxes` is the number of mailboxes in the book.
pub fn subscriptions(
  orders: [Order],
  plans: [Plan],
  titles: [Title],
  mailboxes: Size,
) -> List<Subscription> {
  claim if succeeds {
    carry_out(result, orders, plans)
      and follow_editions(result, titles)
      and follow_histories(result)
  }

  claim fails == any i, plan in plans { is_faulty(plan, plans[..i], orders) }

  households = orders_by_home(orders, mailboxes)
  histories = history.carried_on(orders)
  var papers = List.filled_by(orders.size, at => {
    Subscription.new(orders[at], titles[orders[at].title].editions, histories[at])
  })

  for done, plan in plans {
    invariant carry_out(papers, orders, plans[..done])
    invariant follow_editions(papers, titles)
    invariant every i, paper in papers { identical(paper.history, histories[i]) }
    invariant every i in 0..done { not is_faulty(plans[i], plans[..i], orders) }

    affected = households[plan.home].filter(at => plan.covers(orders[at].title))
    prove every at, order in orders { affected.has(at) == plan.is_for(order) }
    if affected.is_empty() { fail Refusal.unused(plan.line) }
    for reached, at in affected {
      invariant papers.size == orders.size
      invariant follow_editions(papers, titles)
      invariant every i, paper in papers { identical(paper.history, histories[i]) }
      invariant every i, paper in papers {
        paper.order == orders[i]
          and paper.detours
            == detours_for(orders[i], plans[..done])
              + if affected[..reached].has(i) { [plan.detour] } else { [] }
      }

      invariant every i in affected[..reached] {
        not detours_for(orders[i], plans[..done]).any(other => other.clashes_with(plan.detour))
      }

      papers[at].add_detour(plan.detour) catch clash {
        own = plans.filter(other => other.home == plan.home and other.covers(orders[at].title))
        fail Refusal.clash(plan.line, own[clash.earlier].line)
      }
    }
  }

  prove papers.map(paper => paper.order) == orders
  papers
}

// Returns the positions of each mailbox's orders.
fn orders_by_home(orders: [Order], mailboxes: Size) -> List<List<Size>> {
  claim result.size == mailboxes
  claim every home, household in result {
    household == range_list(0, orders.size).filter(at => orders[at].home == home)
  }

  var households = List.filled(mailboxes, List<Size>())
  for at, order in orders { households[order.home].push(at) }
  households
}

spec fn is_held(order: Order, plans: [Plan], night: Date) -> Bool {
  any plan in plans {
    plan.is_for(order) and plan.detour.to is :held and plan.detour.span.has(night)
  }
}

// No paper is left at an empty house, and none is stopped or sent away that nobody asked about.
pub proof fn plans_are_obeyed(papers: [Subscription], orders: [Order], plans: [Plan], night: Date) {
  require carry_out(papers, orders, plans)

  claim every paper in papers {
    every plan in plans {
      if plan.is_for(paper.order) and plan.detour.span.has(night) and paper.is_due(night) {
        if plan.detour.to is :mailbox(cabin)
            and not is_held(paper.order, plans, night)
            and paper.editions.has(night) {
          paper.delivered_to(night) == cabin
        } else {
          paper.delivered_to(night) is none
        }
      }
    }
  }

  claim every paper in papers {
    if paper.is_due(night)
        and paper.editions.has(night)
        and not plans.any(plan => plan.is_for(paper.order) and plan.detour.span.has(night)) {
      paper.delivered_to(night) == paper.order.home
    }
  }
}
