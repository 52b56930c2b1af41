import tasks
import test_tabs { css }
import server/scenarios { anonymous, checkpoint }
import ./helpers { id_of, invited, mailed_code, signed_in }
import ./main { play }
import ./people
import ./reset
import ./roles { Role }

test "the editor invites another, makes them an author, and disables them"
    with scenarios, test_tabs {
  play(() => {
    (office, since) = (signed_in("editor").open_tab("/account"), checkpoint())
    office.click("People")
    office.type("Their name", "ann")
    office.type("Their email", "ann@example.com")
    office.type("Their role", "Editor")
    office.click("Invite")
    anonymous().send(Server.reset.set_password(mailed_code("ann", since), "a-password"))

    ann = signed_in("ann")
    expect ann.send(Server.people.list()).size == 2
    office.click("Change ann@example.com")
    office.click("Make an author")
    expect ann.send(Server.people.list()) fails e and e.kind is :forbidden
    office.click("Change ann@example.com")
    office.click("Disable")
    expect office.texts(css("tbody tr"))[0] == "ann ann@example.com Author Disabled"
    expect ann.send(Server.people.list()) fails e and e.kind is :signed_out
  })
}

test "an author can't invite anyone, or make themselves the editor" with scenarios {
  play(() => {
    ann = invited("ann")
    ann_id = id_of(signed_in("editor"), "ann")
    inviting = Server.people.invite("cy", "cy@example.com", :author)
    expect ann.send(inviting) fails e and e.kind is :forbidden
    expect ann.send(Server.people.set_role(ann_id, :editor)) fails e and e.kind is :forbidden
  })
}

test "an editor can disable another, even the first, but not themselves" with scenarios {
  play(() => {
    (ann, first) = (invited("ann", :editor), signed_in("editor"))
    ann_id = id_of(ann, "ann")
    ann.send(Server.people.set_disabled(id_of(ann, "editor"), true))
    expect first.send(Server.people.list()) fails e and e.kind is :signed_out
    expect ann.send(Server.people.set_disabled(ann_id, true)) fails e and e.kind is :forbidden
  })
}

test "withdrawing an invitation ends its link and frees its address, but can't remove an author"
    with scenarios {
  play(() => {
    (editor, since) = (signed_in("editor"), checkpoint())
    editor.send(Server.people.invite("Ann", "ann@example.com", :editor))
    code = mailed_code("ann", since)
    editor.send(Server.people.withdraw(id_of(editor, "ann")))
    expect anonymous().send(Server.reset.set_password(code, "a-password")) fails _

    ann = invited("ann")
    expect editor.send(Server.people.withdraw(id_of(editor, "ann"))) fails e and e.code == "in_use"
    expect ann.send(Server.account.me()).name == "ann"
    expect editor.send(Server.people.list()).map(it => it.role) == [Role.editor, Role.author]
  })
}

test "if two editors demote each other at once, one is left" with scenarios {
  play(() => {
    ann = invited("ann", :editor)
    other_ids = [id_of(ann, "ann"), id_of(ann, "editor")]
    editors = [signed_in("editor"), ann]
    simulate(only: [], () => {
      _ = tasks.map_index(
        2,
        i => editors[i].post_call(Server.people.set_role(other_ids[i], :author)),
      )
      expect editors.count(it => it.send(Server.account.me()).is_editor) == 1
    })
  })
}
