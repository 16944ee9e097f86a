// Holds, moves and forwards. They're applied once the whole book has been read, since a move may
// name a mailbox that's further down, and a hold may come before the subscriptions that it's about.
part of book_file

type Action = hold | move(Text) | forward(Text)

// If `only` is none, the request is for every title.
type Request { line: Int, home: Size, only: Size?, span: Span, action: Action }

// This leaves out which mailbox the address of a move names.
spec fn Request.is_met_by(self, plan: Plan) -> Bool {
  (plan.home, plan.only, plan.detour.span) == (@home, @only, @span) and match @action {
    :hold => plan.detour.to is :held
    :move(_) => plan.detour.to is :mailbox(cabin) and cabin != @home
    :forward(address) => plan.detour.to is :elsewhere(same) and same == address
  }
}

fn Draft.add_redirection(edit self, line: Int, keyword: Str, words: [Str]) {
  to = words.find("to") else fail problem("end this line with 'to' and an address")
  address = text_of(words[to + 1..])
  @add_request(
    line,
    words[..to],
    if keyword == "move" { :move(address) } else { :forward(@first_spelling(address)) },
  )
}

fn Draft.add_request(edit self, line: Int, words: [Str], action: Action) {
  home = @current_mailbox()
  terms = read_terms(words, ["from", "through", "only"])
  if not terms.has("from") { fail problem("say when this begins, as in: from 2027-01-06") }
  only = if terms.get("only") is some(code) { some(@title_of(code)) } else { none }
  @requests.push(Request { line, home, only, span: read_span(terms), action })
}

fn Draft.subscriptions(self) -> List<Subscription> {
  claim if succeeds {
    @plans() returns all and plans.carry_out(result, renewals.join(@orders), all)
  }

  claim if succeeds {
    renewals.have_same_papers(result.map(paper => paper.order), @orders)
  }

  claim if succeeds {
    follow_editions(result, @titles) and follow_histories(result)
  }

  all = @plans()
  plans.subscriptions(renewals.join(@orders), all, @titles, @mailboxes.size) catch refusal {
    fail match refusal {
      :unused(line) => Mistake {
        line,
        message: "this mailbox takes no paper that this could apply to",
      }
      :clash(line, earlier) => Mistake {
        line,
        message: "line {earlier} has other plans for this paper on these nights",
      }
    }
  }
}

fn Draft.plans(self) -> List<Plan> {
  claim if succeeds {
    result.size == @requests.size and every at, plan in result { @requests[at].is_met_by(plan) }
  }

  @requests.map(request => {
    Request { line, home, only, span, .. } = request
    to = @destination_of(request) catch e { fail Mistake { line, message: e.message } }
    Plan { line, home, only, detour: Detour { span, to } }
  })
}

fn Draft.destination_of(self, request: Request) -> Destination {
  match request.action {
    :hold => :held
    :move(address) => {
      cabin = @mailbox_at(address) else fail problem(
        "no mailbox is at '{address}'. Write STREET / ENTRANCE / MAILBOX, or use 'forward' if it's off this route"
      )
      if cabin == request.home { fail problem("this moves the papers to their own mailbox") }
      :mailbox(cabin)
    }
    :forward(address) => {
      if @mistake_in_forward(address) is some(message) { fail problem(message) }
      :elsewhere(address)
    }
  }
}

fn Draft.mailbox_at(self, address: Str) -> Size? {
  @mailbox_by_address.get(unicode.name_key(address))
}
