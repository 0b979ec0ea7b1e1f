// Damage that could put a sound hotel in the wrong city, country or envelope.

import feedsplit { Options }
import ./helpers { outcome }

test "a lost end tag doesn't pair with an extra one in a later city that holds a hotel" {
  japan = "<country><currency>JPY</currency><city>"
  feed = `<feed><country><currency>EUR</currency><city><name>Nice</name><hotel id="1"></city>`
    + `</country>`
    + japan
    + `<name>Tokyo</name><hotel id="2"/></hotel><hotel id="3"/></city>`
    + `<city><name>Osaka</name><hotel id="4"/></city></country></feed>`
  (lost, extra) = ("62..76: missing_end_tag at 76", "165..173: stray_end_tag at 165")
  expect outcome(feed, Options { carry: ["name", "currency"] }) == [
    lost,
    "<feed>{japan}<name>Tokyo</name><hotel id=\"2\"/></city></country></feed>",
    extra,
    "<feed>{japan}<name>Tokyo</name><hotel id=\"3\"/></city></country></feed>",
    "<feed>{japan}<name>Osaka</name><hotel id=\"4\"/></city></country></feed>",
  ]
  expect outcome(feed).filter(each => not each.starts_with("<")) == [lost, extra]
}
