import test_tabs { css }
import server/scenarios
import ./account { joined, signed_in }
import ./main { play }

with scenarios

test "a keeper renames the hall, and sets its hours and its clock" with test_tabs {
  play(() => {
    keeper = signed_in("admin")
    tab = keeper.open_tab("/settings")
    tab.type("The hall's name", "Larch Lane Hall")
    tab.type("Closes", "24:00")
    tab.type("Time zone", "honolulu")
    tab.click("Pacific/Honolulu")
    tab.click("Save")
    expect tab.texts(css(".brand")) == ["Larch Lane Hall"]
    expect keeper.send(Server.hall.settings()).closes == 1440

    // It's 09:00 on March 1 in UTC, and Honolulu is ten hours behind.
    now = keeper.send(Server.hall.time_now())
    expect "{now.date}" == "2027-02-28" and now.minute == 23 * 60
  })
}

test "settings that make no sense are refused, and so is a leader" {
  play(() => {
    (keeper, ann) = (signed_in("admin"), joined("ann"))
    expect keeper.send(changing_to(Settings { opens: 22 * 60 })) fails e
      and e.message == "The hall has to close after it opens."
    expect keeper.send(changing_to(Settings { time_zone: "Narnia" })) fails e
      and e.message == "Choose a time zone from the list."
    expect ann.send(changing_to(Settings { name: "Ann's" })) fails e and e.kind is :forbidden
  })
}

// The call that changes a new hall's settings.
pub fn changing_to(changed: Settings) -> calls.ExportCall<Settings> {
  Server.hall.change_settings(Edit.of(Settings {}, changed))
}
