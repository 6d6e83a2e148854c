import ./what_if { Plan }

expect parse_name(" Ann2 ") == "ann2"
expect parse_name(each("", "ann lee", "<bo>", "é", "abcdefghijklmnopq")) is none

expect parse(" SAY  Hello,  Éva ") == :say("Hello,  Éva")

expect parse(each("say", "dance", "say a\rb", "say \u{1b}[2J", "say \u{202e}a")) fails Misheard {
  ..,
}

expect parse(each("off KP", "OFF pk")) == :order(:switch_off(:kp))
expect parse(each("off", "off az", "on kp kl")) fails Misheard { .. }
expect parse("role pilot Osprey") == :order(:take_post(:pilot(:osprey)))
expect parse("fly hi") == :order(:fly(:span(:hi)))
expect parse(each("fly h", "fly Highcairn")) == :order(:fly(:place(:highcairn)))
expect parse(each("fly", "fly away", "role pilot dodo")) fails Misheard { .. }
expect parse([0xff]) fails Misheard { .. }

expect parse("RATION L 50%") == :order(:ration(:lantern, 50))
expect parse("ration hi 100") == :order(:ration(:highcairn, 100))
expect parse("ration {each("a", "al", "ald")} 60") == :order(:ration(:aldwick, 60))

expect parse(
  "ration {each("port", "t", "zz", "kp", "kelpies")} {each("60", "10")}"
) fails Misheard { advice: "No such village." }

expect parse(
  "ration kelpie {each("49", "101", "60.5", "-60", "+60", "60%%", "%", "half")}"
) fails Misheard { advice: "A ration is 50 to 100 percent." }

// Every command in the help but whatif, which follows.
test parse {
  "help"               => :look(:help)
  "board"              => :look(:board)
  "crew"               => :look(:crew)
  "spans"              => :look(:spans)
  "forecast"           => :look(:forecast)
  "report"             => :look(:report)
  "quit"               => :quit
  "role watcher"       => :order(:take_post(:watcher))
  "role dispatcher"    => :order(:take_post(:dispatcher))
  "role pilot"         => :order(:take_post(:pilot(:kestrel)))
  "role worker"        => :order(:take_post(:worker(:kestrel)))
  "role worker petrel" => :order(:take_post(:worker(:petrel)))
  "start"              => :order(:start)
  "on it"              => :order(:switch_on(:it))
  "off it"             => :order(:switch_off(:it))
  "ration kelpie 60"   => :order(:ration(:kelpie, 60))
  "ration all 80"      => :order(:ration_island(80))
  "fly port"           => :order(:fly(:place(:port)))
  "hoist"              => :order(:hoist)
  "attach"             => :order(:work(:waiting))
  "mend"               => :order(:work(:mending))
  "wash"               => :order(:work(:washing))
  "detach"             => :order(:detach)
}

expect parse("whatif KP lk") == :look(:what_if(Plan { spans: [:kp, :kl] }))
expect parse(each("whatif", "whatif kp az")) fails Misheard { .. }

expect parse("whatif hi=60 hi H=70%")
  == :look(:what_if(Plan { spans: [:hi], shares: Map.of_pairs([(:highcairn, 70)]) }))

expect parse("whatif all=90 KP ALL=80%") == :look(:what_if(Plan { spans: [:kp], island_share: 80 }))

expect parse("whatif all=80 al=60")
  == :look(:what_if(Plan { island_share: 80, shares: Map.of_pairs([(:aldwick, 60)]) }))

expect parse("whatif {each("=60", "zz=10", "kp=60")}") fails Misheard { advice: "No such village." }

expect parse("whatif {each("k=60=70", "k=49 k=60", "all=", "all=49 all=60")}") fails Misheard {
  advice: "A ration is 50 to 100 percent.",
}

test "any line is a command or gets advice" (line: List<u8>) {
  _ = parse(line) catch misheard { expect misheard.advice != "" }
}
