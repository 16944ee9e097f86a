// Holds, moves and forwards. They're applied once the whole book has been read, since a move may
// name a mailbox that's further down, and a hold may come before the subscriptions that it's about.
part of book_file

type Action = hold | move(Text) | forward(Text)

// If `only` is none, the request is for every title.
type Request { line: Int, home: Size, only: Size?, span: Span, action: Action }

fn Draft.add_redirection(edit self, line: Int, keyword: Str, words: [Str]) {
  to = words.find("to") else fail problem("end this line with 'to' and an address")
  address = text_of(words[to + 1..])
  @add_request(
    line,
    words[..to],
    if keyword == "move" { :move(address) } else { :forward(address) },
  )
}

fn Draft.add_request(edit self, line: Int, words: [Str], action: Action) {
  home = @current_mailbox()
  terms = read_terms(words, ["from", "through", "only"])
  if not terms.has("from") { fail problem("say when this begins, as in: from 2027-01-06") }
  only = if terms.get("only") is some(code) { some(@title_of(code)) } else { none }
  @requests.push(Request { line, home, only, span: read_span(terms), action })
}

fn Draft.apply_requests(edit self) {
  var papers_by_home = List.filled(@mailboxes.size, List<Size>())
  for at, paper in @subscriptions { papers_by_home[paper.order.home].push(at) }

  // For each subscription, the line of each of its detours.
  var lines = List.filled(@subscriptions.size, List<Int>())
  for request in replace(edit @requests, []) {
    @apply(request, papers_by_home[request.home], edit lines) catch e {
      fail Mistake { line: request.line, message: e.message }
    }
  }
}

fn Draft.apply(edit self, request: Request, household: [Size], edit lines: List<List<Int>>) {
  detour = Detour { span: request.span, to: @destination_of(request) }
  papers =
    household.filter(at => request.only is none or request.only == @subscriptions[at].order.title)
  if papers.is_empty() {
    fail problem("this mailbox takes no paper that this could apply to")
  }

  for at in papers {
    @subscriptions[at].add_detour(detour) catch clash {
      fail problem("line {lines[at][clash.earlier]} has other plans for this paper on these nights")
    }

    lines[at].push(request.line)
  }
}

fn Draft.destination_of(self, request: Request) -> Destination {
  match request.action {
    :hold => :held
    :move(address) => {
      cabin = @mailbox_at(address) else fail problem(
        "no mailbox is at '{address}'. Write STREET / ENTRANCE / MAILBOX, or use 'forward' if it's off this route"
      )
      if cabin == request.home { fail problem("this moves the papers to their own mailbox") }
      :mailbox(cabin)
    }
    :forward(address) => {
      // Otherwise that mailbox would be walked past.
      if @mailbox_at(address) is not none { fail problem("that's on this route, so use 'move'") }
      :elsewhere(address)
    }
  }
}

fn Draft.mailbox_at(self, address: Str) -> Size? {
  @mailbox_by_address.get(unicode.name_key(address))
}
