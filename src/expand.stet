// Works out the whole project from a template, without touching the disk.
import ./names { Name, Place }
import ./plan { Entry, Plan }
import ./problems { Problem }
import ./template { Item }

pub fn plan_project(items: [Item]) -> Plan uses nothing {
  var plan = Plan()
  for item in items { expand_item(edit plan, item, Place.top()) }
  plan
}

fn expand_item(edit plan: Plan, item: Item, folder: Place) {
  source = item.path
  name = Name(item.name) catch flaw {
    return plan.report(Problem { source, fault: :bad_name(item.name, flaw) })
  }

  match item.kind {
    :folder(mode, children) => {
      _ = plan.add(folder, name, Entry { source, content: :folder(mode) })
      for child in children { expand_item(edit plan, child, folder.child(name)) }
    }
    :file(mode, seen) => _ = plan.add(folder, name, Entry { source, content: :copied(mode, seen) })
    :special => plan.report(Problem { source, fault: :special_file })
  }
}
