import test_tabs { css }
import server/scenarios
import ./helpers/team { head_mason, surveyor }
import ./main { play }

test "only a head mason loads the sample, and only into an empty town" with scenarios, test_tabs {
  play(() => {
    (mason, awa) = (head_mason(), surveyor("Awa"))
    expect not awa.open_tab("/").is_visible("Load a sample quarter")
    expect awa.send(Server.sample.load()) fails e and e.kind is :forbidden

    tab = mason.open_tab("/")
    tab.click("Load a sample quarter")
    expect tab.texts(css(".stats dt + dd")) == ["32 of 60", "3", "5", "6 of 30"]
    expect mason.send(Server.sample.load()) fails e and e.message.contains("no quarters")
  })
}
