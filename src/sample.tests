import test_tabs { css }
import server/scenarios
import ./account { joined, signed_in }
import ./main { play }

with scenarios

test "a keeper loads the sample hall, but never over their own" with test_tabs {
  play(() => {
    expect joined("ann").send(Server.sample.load()) fails e and e.kind is :forbidden
    keeper = signed_in("admin")
    tab = keeper.open_tab("/plan")
    tab.click("Load a sample hall")
    expect tab.count(css(".section")) == 8 and tab.count(css(".wall")) == 5
    expect not tab.is_visible("Load a sample hall")
    expect keeper.send(Server.sample.load()) fails e
      and e.message == "This hall already has a floor plan."
  })
}

test "the example in README.md runs as it's shown" with test_tabs {
  play(() => {
    tab = signed_in("admin").open_tab("/plan")
    tab.click("Load a sample hall")
    tab.click("Find a room")
    tab.type("Date", "2027-03-02")
    tab.type("People", "60")
    tab.type("From", "18:00")
    tab.click("Loud")
    expect tab.texts(css(".offer strong")) == ["West + Middle", "East + Studio", "Middle + East"]

    tab.click("Choose West + Middle")
    tab.type("What's it for?", "Brass band")
    tab.click("Book it")
    expect tab.is_visible("West + Middle is booked.") and tab.is_visible("The floor at 18:00")
    expect tab.texts(css(".section strong")) == ["Brass band"]
    expect tab.texts(css(".wall-moves span")) == ["Open West / Middle", "Close West / Middle"]
    expect tab.texts(css(".wall-moves small")) == ["By 18:00", "After 19:00"]

    tab.click("Book a room")
    tab.click("Quiet")
    expect tab.texts(css(".offer strong")) == ["Kitchen", "Library", "Garden", "Studio"]
    expect tab.texts(css(".offers dt")) == ["Stage", "West", "Middle", "East"]
    (beside, taken) = (
      "A folding wall away from Brass band, which is loud (Tue 2 Mar, 18:00–19:00)",
      "Taken by Brass band (Tue 2 Mar, 18:00–19:00)",
    )
    expect tab.texts(css(".offers dd")) == [beside, taken, taken, beside]
  })
}
