// One walk of the route, either as the book has it or as the carrier would make it from habit.
import time { Date }
import ./book { follow_histories }
import ./history { is_taken }
import ./nights { weekday_of }
import ./subscription { Subscription, Whereabouts }

// The usual round is what she expects tonight, if she knows the route up to the night last worked.
pub type Round = on(Date) | usual(last_worked: Date, tonight: Date)

// Returns the night that shows her where a line's paper goes, if any does. A night with no edition
// showed her nothing, so her habit comes from an earlier one.
fn recalled_night(paper: Subscription, last_worked: Date) -> Date? {
  if paper.editions.latest(paper.order.weekdays, last_worked) is some(night)
      and not paper.order.span.begins_after(night) {
    return night
  }

  // The line has had no paper of its own yet.
  paper.history?.latest_paper(paper.editions, last_worked)
}

// Returns where she expects a line's paper, whatever tonight's weekday or edition.
fn usual_whereabouts(paper: Subscription, last_worked: Date) -> Whereabouts {
  if paper.order.span.begins_after(last_worked) { return :before_first_paper }
  if paper.order.span.ends_before(last_worked) { return :ended }
  if recalled_night(paper, last_worked) is some(night) { return paper.whereabouts_if_due(night) }

  // With no beginning, its paper came before the calendar's first date, and so before any plan.
  if paper.order.span.first is none { :home } else { :before_first_paper }
}

spec fn awaits_first_paper(paper: Subscription, last_worked: Date) -> Bool {
  paper.order.span.first is not none and paper.order.span.has(last_worked) and every night: Date {
    if night <= last_worked { not (paper.is_due(night) and paper.editions.has(night)) }
  }
}

// Returns the mailbox on this route that `usual_whereabouts` stands for, if any.
pub fn usual_mailbox(paper: Subscription, last_worked: Date) -> Size? {
  // She only expects a paper from a line that she knew.
  claim if not paper.order.span.has(last_worked) { result is none }

  // Once it has had a paper, it's expected where that went on the latest of its weekdays.
  claim every night: Date {
    if paper.order.span.has(last_worked)
        and paper.order.span.has(night)
        and paper.editions.is_latest(paper.order.weekdays, night, last_worked) {
      result == paper.delivered_to(night)
    }
  }

  // Until then it's expected nowhere, unless it carries on a habit and the household has had one.
  claim if awaits_first_paper(paper, last_worked) {
    if paper.history is some(history) {
      every night: Date {
        if history.is_latest(paper.editions, night, last_worked) {
          result == paper.whereabouts_if_due(night).mailbox(paper.order.home)
        }
      }
        and (result is none
          or any night: Date { history.is_latest(paper.editions, night, last_worked) })
    } else {
      result is none
    }
  }

  usual_whereabouts(paper, last_worked).mailbox(paper.order.home)
}

// Returns the night that decides where a paper goes on this round.
pub fn Round.night_for(self, paper: Subscription) -> Date? {
  match self {
    :on(night) => night
    :usual(last_worked, _) => recalled_night(paper, last_worked)
  }
}

pub fn Round.whereabouts(self, paper: Subscription) -> Whereabouts {
  match self {
    :on(night) => paper.whereabouts(night)
    :usual(last_worked, tonight)
      if paper.order.span.has(last_worked) and not paper.order.weekdays.has(tonight) => :day_off
    :usual(last_worked, _) => usual_whereabouts(paper, last_worked)
  }
}

// Returns the mailbox on this route that gets the paper if it comes out.
pub fn Round.addressed_to(self, paper: Subscription) -> Size? {
  @whereabouts(paper).mailbox(paper.order.home)
}

// Returns the mailbox on this route that gets the paper, if any does.
pub fn Round.delivered_to(self, paper: Subscription) -> Size? {
  claim if self is :on(night) { result == paper.delivered_to(night) }

  // She only expects a paper on its own weekdays, and if it comes out.
  claim if self is :usual(last_worked, tonight) {
    result
      == if paper.order.weekdays.has(tonight) and paper.editions.has(tonight) {
        usual_mailbox(paper, last_worked)
      } else {
        none
      }
  }

  (:on(date) | :usual(_, date)) = self
  if paper.editions.has(date) { @addressed_to(paper) } else { none }
}

// A paper with no dates and no plans goes just where she expects, whichever editions are missing.
pub proof fn editions_are_no_news(paper: Subscription, last_worked: Date, tonight: Date) {
  require paper.detours.is_empty()
    and paper.order.span.first is none
    and paper.order.span.last is none

  claim Round.usual(last_worked, tonight).delivered_to(paper) == paper.delivered_to(tonight)
}

// However a household's lines have changed, its paper is expected at a stop that had it on one of
// the line's weekdays, if that weekday has stayed in the order and every paper since has gone
// there. So the news can't miss that it has stopped coming.
pub proof fn habit_outlasts_changes(
  papers: [Subscription],
  paper: Subscription,
  stop: Size,
  since: Date,
  last_worked: Date,
) {
  spec lines = papers.map(other => other.order)
  spec order = paper.order

  require follow_histories(papers) and papers.has(paper)
  require since <= last_worked and order.span.has(last_worked)
  require order.weekdays.has(since) and paper.editions.has(since)
  require every night: Date {
    if since <= night <= last_worked { is_taken(lines, order.account(), weekday_of(since), night) }
  }

  require every night: Date {
    if since <= night <= last_worked
        and paper.editions.has(night)
        and is_taken(lines, order.account(), weekday_of(night), night) {
      paper.whereabouts_if_due(night).mailbox(paper.order.home) == stop
    }
  }

  claim usual_mailbox(paper, last_worked) == stop
}
