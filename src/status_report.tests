import ./fixtures { last_reply, sawmill }

test "the books show each pound under its own heading" {
  books = """
      Investors' capital  £2,000
      Freight               £144
      Contracts               £0
      Surveys               -£40
      Track                -£140
      Engines              -£200
      Bills                -£300
      Forfeits                £0
      Cash                £1,464
    """
  expect last_reply("{sawmill}; buy mogul; sell 2; next; next; report").contains(books)
}
