import test_tabs { css }
import text_search
import server/scenarios { anonymous }
import ../share/wording { Body }
import ./main { play }
import ./scenes {
  add_page, archive_page, checker, invited, listed_topics, move_page, open_page, reader,
  restore_page, signed_in, standing, untidy,
}
import ./library
import ./topics

with scenarios

test "a checker writes a page, previews it and adds it" with test_tabs {
  play(() => {
    tab = checker("ann").open_tab("/")
    tab.click("New page")
    tab.type("Title", "Book a room")
    tab.type("Topic", "Office")
    tab.type("Text of the page", "1. Open https://rooms.example\n2. Press **Book**\n<b>Done</b>")
    tab.click("Preview")
    expect tab.texts(css(".prose ol li")) == ["Open https://rooms.example", "Press Book"]

    tab.click("Add page")
    expect tab.texts(css("h1")) == ["Book a room"]
    expect tab.attribute(css(".prose a"), "href") == "https://rooms.example"
    expect tab.texts(css(".prose p")) == ["<b>Done</b>"]
    expect tab.texts(css(".facts dd")) == ["Mar 15, 2027", "in 14 days", "14 days"]
  })
}

test "asterisks and backticks that mark nothing are shown as they were typed" with test_tabs {
  play(() => {
    (ann, tab) = (checker("ann"), reader("rae").open_tab("/"))
    for body in [
      "Use the card ending ****1234.",
      "Card **** **** **** 1234",
      "PIN ****** here",
      "****",
      "** **",
      "```",
    ] {
      tab.visit("/pages/{add_page(ann, "Cards", body: Body(body))}")
      expect tab.texts(css(".prose p")) == [body]
      expect tab.count(css(".prose strong, .prose code")) == 0
    }

    tab.visit(
      "/pages/{add_page(ann, "Cards", body: "Press **Save** when it shows ****\n\n`a**b`")}"
    )
    expect tab.texts(css(".prose p")) == ["Press Save when it shows ****", "a**b"]
    expect tab.texts(css(".prose strong")) == ["Save"] and tab.texts(css(".prose code")) == ["a**b"]
  })
}

test "what a new page lacks is explained, and what was typed stays" with test_tabs {
  play(() => {
    tab = checker("ann").open_tab("/new")
    tab.type("Title", "Book a room")
    tab.click("Add page")
    expect tab.is_visible("Enter a topic of up to 40 characters.")
    expect tab.is_visible("Write the page, in up to 20,000 characters.")
    expect tab.value("Title") == "Book a room"
  })
}

test "a title, a topic or a text that can't be seen is blank" {
  play(() => {
    ann = checker("ann")
    expect add_page(ann, "\u{ad}") fails e and e.message == "Enter a title of up to 120 characters."
    expect add_page(ann, "Wi-Fi", topic: " \u{200f}") fails e
      and e.message == "Enter a topic of up to 40 characters."
    expect add_page(ann, "Wi-Fi", body: "\u{200e}") fails e
      and e.message == "Write the page, in up to 20,000 characters."

    id = add_page(ann, "Holi\u{ad}days")
    expect open_page(ann, id).wording.title == "Holi\u{ad}days"
    expect ann.send(Server.pages.move(id, Edit.of("Office", "\u{ad}"))) fails e
      and e.message == "Enter a topic of up to 40 characters."
  })
}

test "a field that only has unseen characters is marked" with test_tabs {
  play(() => {
    ann = checker("ann")
    (address, button, field) = each(
      ("/new", "Add page", "Title"),
      ("/new", "Add page", "Topic"),
      ("/new", "Add page", "Text of the page"),
      ("/pages/ID/correct", "Save correction", "Title"),
      ("/pages/ID/correct", "Save correction", "Text of the page"),
    )
    tab = ann.open_tab(address.replace("ID", add_page(ann, "Wi-Fi")))
    if address == "/new" {
      for label in ["Title", "Topic", "Text of the page"] { tab.type(label, "Fax") }
    }

    tab.type(field, "\u{ad}")
    tab.click(button)
    expect tab.attribute(field, "aria-invalid") == "true"
  })
}

test "a topic keeps the spelling that it first had" {
  play(() => {
    ann = checker("ann")
    _ = add_page(ann, "Payslips", topic: " Payroll ")
    _ = add_page(ann, "Overtime", topic: "payroll ")
    _ = add_page(ann, "Wi-Fi", topic: "IT")
    expect ann.send(Server.library.topics()) == ["IT", "Payroll"]
  })
}

test "a topic's name is the same whatever its spaces and unseen characters" {
  play(() => {
    (ann, (_, bo_id)) = (checker("ann"), invited("bo", :checker))
    _ = add_page(ann, "Payslips", topic: "Pay roll")
    signed_in("admin").send(Server.topics.name_keeper("Pay roll", bo_id))
    for topic in ["Pay  roll", "pay roll\u{200b}", "Pay\u{a0}roll"] {
      _ = add_page(ann, "Overtime", topic: Topic(topic))
    }

    move_page(ann, add_page(ann, "Pensions"), "Pay\troll")
    expect listed_topics(ann) == ["Pay roll (bo): 5 in use, 0 due"]
  })
}

test "a page that's added, moved or renamed gets the name that's seen, however that's typed" (
  seed: u16,
) {
  play(() => {
    ada = signed_in("admin")
    id = add_page(ada, "Payslips", topic: untidy("Pay roll", seed))
    expect open_page(ada, id).summary.topic == "Pay roll"
    move_page(ada, id, untidy("Café à la", seed))
    expect open_page(ada, id).summary.topic == "Café à la"
    ada.send(Server.topics.rename("Café à la", untidy("Front desk", seed)))
    expect open_page(ada, id).summary.topic == "Front desk"
  })
}

test "a topic's 40 characters are counted once its name is tidied" with test_tabs {
  set_time_limit(2m)
  play(() => {
    (ann, name) = (checker("ann"), "a".repeat(38))
    tab = ann.open_tab("/new")
    for label in ["Title", "Text of the page"] { tab.type(label, "Fax") }
    tab.type("Topic", "{name} bc")
    tab.click("Add page")
    expect tab.is_visible("Enter a topic of up to 40 characters.")
    tab.type("Topic", " {name}  b\u{200b}")
    tab.click("Add page")
    expect listed_topics(ann) == ["{name} b (): 1 in use, 0 due"]

    tab.click("More for this page")
    tab.click("Move to another topic")
    tab.type("Topic", " {name}  c\u{200b}")
    tab.click("Move")
    expect listed_topics(ann) == ["{name} c (): 1 in use, 0 due"]
      and not tab.is_visible("Move this page")
  })
}

test "a page that's restored doesn't split its topic in two" {
  play(() => {
    ann = checker("ann")
    id = add_page(ann, "Payslips", topic: "Payroll")
    archive_page(ann, id)
    _ = add_page(ann, "Overtime", topic: "payroll")
    restore_page(ann, id)
    expect ann.send(Server.library.topics()) == ["Payroll"]
  })
}

type Filing = add | move | archive_or_restore | rename

test "no topic is listed twice, whatever is done to its pages" (steps: [(Filing, u8, u8); 20]) {
  play(() => {
    spellings: List<Topic> = ["Café", "café", " CAFE\u{301} ", "IT", "it"]
    (ann, admin) = (checker("ann"), signed_in("admin"))
    var ids: List<Text> = [add_page(ann, "Lunch", topic: "Café")]
    for (filing, which_page, which_spelling) in steps {
      id = copy ids[Int(which_page) % ids.size]
      page = open_page(ann, id)
      topic = spellings[Int(which_spelling) % spellings.size]
      match filing {
        :add => ids.push(add_page(ann, "Lunch", topic: topic))
        _ if page.summary.status is :archived => restore_page(ann, id)
        :move => move_page(ann, id, topic)
        :archive_or_restore => archive_page(ann, id)
        :rename => admin.send(Server.topics.rename(page.summary.topic, topic))
      }

      names = ann.send(Server.library.topics())
      expect Set.of(names.map(name => text_search.fold(name.trim()))).size == names.size
    }
  })
}

test "a reader reads pages but can't add one, and a visitor can do neither" with test_tabs {
  play(() => {
    (rae, id) = (reader("rae"), add_page(checker("ann"), "Wi-Fi"))
    expect open_page(rae, id).wording.body == "Ask Jo."
    expect not rae.open_tab("/").is_visible("New page")
    expect rae.open_tab("/new").is_visible("Only checkers can do that.")
    expect add_page(rae, "Parking") fails e and e.message == "Only checkers can do that."
    expect open_page(anonymous(), id) fails e and e.kind is :signed_out
    expect add_page(anonymous(), "Parking") fails e and e.kind is :signed_out
  })
}

test "a checker moves a page, which isn't a correction" with test_tabs {
  play(() => {
    ann = checker("ann")
    (id, _) = (add_page(ann, "Overtime"), add_page(ann, "Payslips", topic: "Payroll"))
    expect reader("rae").send(Server.pages.move(id, Edit.of("Office", "IT"))) fails e
      and e.kind is :forbidden
    tab = ann.open_tab("/pages/{id}")
    tab.click("More for this page")
    tab.click("Move to another topic")
    tab.type("Topic", "pay")
    tab.click("Payroll")
    tab.click("Move")
    expect tab.texts(css(".eyebrow")) == ["Payroll"] and tab.is_visible("From Office to Payroll")
    expect standing(ann, id) == "every 14 days, due 2027-03-15"
  })
}
