// The verdict at every boundary of every branch.
import ../rules/audit { Check, Method }
import ../rules/players { Access, access_to }
import ../rules/script { Picks }
import ./document

pub data Strip { picks: Picks, access: Access, checks: List<Check> }

pub var method = Method.list

// What the page's own skip does. The headline is always about this.
live list_strips = strips_for(:list)

pub live strips = if @method == :list { @list_strips } else { strips_for(@method) }

fn strips_for(way: Method) -> List<Strip> {
  document.audit.branches.map(it => Strip {
    picks: it.picks,
    access: access_to(document.audit.script, it.picks, document.audit.start),
    checks: document.audit.check_branch(it.picks, way),
  })
}

pub fn choose_method(chosen: Method) { @method = chosen }
