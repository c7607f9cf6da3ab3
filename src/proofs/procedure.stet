// The terms that the claims about procedures are stated in.

part of procedure

pub spec fn is_procedure_of(steps: [Step], cargo: Cargo, scenario: Scenario) -> Bool {
  (every name in cargo.approvals {
    any step in steps { step.name == name }
  })
    and (every step in steps { cargo.approvals.has(step.name) })
    and are_steps_of(steps, scenario)
}

// Each step is one of the scenario's approvals, and its indexes stand for that approval's names.
pub spec fn are_steps_of(steps: [Step], scenario: Scenario) -> Bool {
  every step in steps {
    scenario.approvals.get(step.approval_index) is some(approval)
      and is_step_of(step, approval, scenario.offices)
      and relies_alike(step, approval, steps)
  }
}

pub spec fn is_step_of(step: Step, approval: Approval, offices: [Office]) -> Bool {
  has_terms_of(step, approval)
    and step.office < offices.size
    and offices[step.office].name == approval.office
    and offices[step.office].hours == step.hours
}

pub spec fn has_terms_of(step: Step, approval: Approval) -> Bool {
  step.approval == approval
    and step.name == approval.name
    and step.is_inspection == approval.is_inspection
    and step.minutes == approval.minutes
    and step.renewal_minutes == (approval.renewal_minutes else approval.minutes)
    and step.valid_for == approval.valid_for
    and step.documents == approval.documents
}

pub spec fn relies_alike(step: Step, approval: Approval, steps: [Step]) -> Bool {
  step.relies_on.size == approval.relies_on.size and every i, earlier in step.relies_on {
    earlier < steps.size and steps[earlier].name == approval.relies_on[i]
  }
}

// Each of the catalog's indexes stands for the name that the scenario gives there.
pub spec fn Catalog.is_of(self, scenario: Scenario) -> Bool {
  opaque

  count = scenario.approvals.size
  @names.list.size == count
    and @offices.size == count
    and @reliances.size == count
    and every index, approval in scenario.approvals {
      @names.list[index] == approval.name
        and @offices[index] < scenario.offices.size
        and scenario.offices[@offices[index]].name == approval.office
        and @reliances[index].size == approval.relies_on.size
        and every i, earlier in @reliances[index] {
          earlier < count and scenario.approvals[earlier].name == approval.relies_on[i]
        }
    }
}
