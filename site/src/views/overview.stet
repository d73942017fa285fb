// What the panel shows while no row is selected: the rows to look at, and how to read the tree.
import ../navigation
import ../rules/allowances
import ../rules/budget { Contribution, Kind }
import ../rules/combining { Source }
import ../rules/corrections { Correction }
import ../workspace
import ./marks { KindIcon, StandingMark }

const most_flagged = 5

pub view Overview() {
  // Rows that are over their allowances come first.
  flagged = workspace.lines
    .filter(line => line.standing.needs_attention())
    .sorted_by(line => line.standing is not :over(_))
  promised = allowances.promised_error(workspace.budget, none, :signed)

  if not flagged.is_empty() or promised > workspace.budget.limit {
    <section>
      <h2>"Needs attention"</h2>
      for line in flagged[..min(flagged.size, most_flagged)] {
        <button class="plain flagged" on.click={navigation.select(line.id)}>
          <span>{line.row.name}</span>
          <StandingMark standing={line.standing}/>
        </button>
      }
      if flagged.size > most_flagged {
        <p class="muted">"and {flagged.size - most_flagged} more"</p>
      }
      if promised > workspace.budget.limit {
        <p class="promised">
          "If every allowance were used, the machine would reach {promised} nm. "
          <button class="link" on.click={navigation.show(:draft)}>"Draft new ones"</button>
        </p>
      }
    </section>
  }
  <section>
    <h2>"How the errors add up"</h2>
    <Meaning kind={kind_from(:fixed)} term="Fixed">"errors add directly."</Meaning>
    <Meaning kind={kind_from(:random)} term="Random">
      "errors add as a root sum of squares."
    </Meaning>
    <Meaning kind={kind_from(:shared(0, :plus))} term="Shared">
      "errors from one cause add with their signs. What’s left joins the root sum of squares."
    </Meaning>
    <Meaning kind={:stage(Correction {})} term="Corrections">
      "remove a share of chosen errors, from the rows beneath them only."
    </Meaning>
  </section>
  <section>
    <h2>"Reading a row"</h2>
    <p>
      <b>"Room to grow"</b>
      " is how much one row could add, by itself, before the machine reaches its limit. "
      <span class="wide-only">
        "The solid bar is its error, the pale bar its room, and the tick its allowance."
      </span>
    </p>
    <p class="muted">"Select a row to edit it, or drag it to another group."</p>
  </section>
}

view Meaning(kind: Kind, term: Str, children: view()) {
  <div class="meaning">
    <KindIcon budget={workspace.budget} kind={kind}/>
    <p><b>"{term} "</b>children()</p>
  </div>
}

fn kind_from(source: Source) -> Kind { :contribution(Contribution { source, size: 0 }) }
