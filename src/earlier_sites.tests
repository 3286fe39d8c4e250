import ./sites { filing_of, routes_over }

test "a site that an earlier release saved keeps its reasons, its review and all else" {
  filing = filing_of("Farm", routes_over([[], []]))
  (sent_at, at) = (Moment.epoch() + 1h, Moment.epoch())
  approval = Approval { filing: filing_of("Farm", routes_over([[]])), officer_id: "huda", at }
  first = Objection { reason: "No bridge", officer_id: "huda", at }
  second = Objection { ..first, reason: "Still none" }
  saved = SiteV1 { filing, sent_at, approval, revision: 7 }
  site = Site { filing, sent_at, approval, revision: 7 }
  expect saved.upgraded() == site

  answered = SiteV1 { ..saved, earlier_objections: [first] }
  expect answered.upgraded() == Site { ..site, objections: [first] }
  expect answered.upgraded().review() is :waiting

  sent_back = SiteV1 { ..answered, objection: second }
  expect sent_back.upgraded() == Site { ..site, objections: [first, second], is_sent_back: true }
  expect sent_back.upgraded().review() is :sent_back
}
