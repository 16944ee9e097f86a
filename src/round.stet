// One walk of the route, either as the book has it or as the carrier would make it from habit.
import time { Date }
import ./subscription { Subscription, Whereabouts }

// The usual round is what she expects tonight, if she knows the route up to the night last worked.
pub type Round = on(Date) | usual(last_worked: Date, tonight: Date)

// Returns the night that shows her where a line's paper goes, if any does. A night with no edition
// showed her nothing, so her habit comes from an earlier one.
fn recalled_night(paper: Subscription, last_worked: Date) -> Date? {
  if paper.editions.latest(paper.order.weekdays, last_worked) is some(night)
      and not paper.order.span.begins_after(night) {
    return night
  }

  // The line has had no paper of its own yet.
  paper.history?.latest_paper(paper.editions, last_worked)
}

fn habit(paper: Subscription, last_worked: Date) -> Whereabouts {
  if paper.order.span.begins_after(last_worked) { return :not_started }
  if paper.order.span.ends_before(last_worked) { return :ended }
  if recalled_night(paper, last_worked) is some(night) { return paper.plan_for(night) }

  // With no beginning, its paper came before the calendar's first date, and so before any plan.
  if paper.order.span.first is none { :home } else { :not_started }
}

// Returns the mailbox where she expects a line's paper, whatever tonight's weekday or edition.
pub fn usual_mailbox(paper: Subscription, last_worked: Date) -> Size? {
  paper.mailbox_for(habit(paper, last_worked))
}

// Returns the night that decides where a paper goes on this round.
pub fn Round.night_for(self, paper: Subscription) -> Date? {
  match self {
    :on(night) => night
    :usual(last_worked, _) => recalled_night(paper, last_worked)
  }
}

pub fn Round.whereabouts(self, paper: Subscription) -> Whereabouts {
  match self {
    :on(night) => paper.whereabouts(night)
    :usual(last_worked, tonight)
      if paper.order.span.has(last_worked) and not paper.order.weekdays.has(tonight) => :day_off
    :usual(last_worked, _) => habit(paper, last_worked)
  }
}

// Returns the mailbox on this route that gets the paper, if any does.
pub fn Round.mailbox_for(self, paper: Subscription) -> Size? {
  claim if self is :on(night) { result == paper.mailbox_on(night) }

  // She only expects a paper on its own weekdays, if it comes out, and from a line that she knew.
  claim if self is :usual(last_worked, tonight) {
    if paper.order.weekdays.has(tonight)
        and paper.editions.has(tonight)
        and paper.order.span.has(last_worked) {
      every night: Date {
        if paper.editions.is_latest(paper.order.weekdays, night, last_worked) {
          result == paper.mailbox_on(night)
        }
      }
    } else {
      result is none
    }
  }

  (:on(date) | :usual(_, date)) = self
  if paper.editions.has(date) { paper.mailbox_for(@whereabouts(paper)) } else { none }
}

// A paper with no dates and no plans goes just where she expects, whichever editions are missing.
pub proof fn editions_are_no_news(paper: Subscription, last_worked: Date, tonight: Date) {
  require paper.detours.is_empty()
    and paper.order.span.first is none
    and paper.order.span.last is none

  claim Round.usual(last_worked, tonight).mailbox_for(paper) == paper.mailbox_on(tonight)
}
