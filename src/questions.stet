// Each dispute as it's put to the officer, with its worth and what each side said about it.
import ../share/dispute { Dispute, Ruling, Side }
import ../share/terms { Money }
import ./case { Case }

pub data Question { dispute: Dispute, worth: Money, remarks: List<Remark>, ruling: Ruling? }

pub data Remark { side: Side, text: Text }

pub fn all(case: Case) -> List<Question> { case.comparison().disputes().map(it => about(case, it)) }

pub fn about(case: Case, dispute: Dispute) -> Question {
  Question {
    dispute,
    worth: case.comparison().worth(dispute),
    remarks: Side.all.flat_map(side => remarks(case, side, dispute)),
    ruling: case.rulings.first_where(it => it.dispute == dispute),
  }
}

fn remarks(case: Case, side: Side, dispute: Dispute) -> List<Remark> {
  case.statement(side).entries
    .filter(entry => entry.kind == dispute.kind and not entry.note.is_blank())
    .filter(entry => if entry.kind is :pause {
      entry.span == dispute.span
    } else {
      entry.span.meets(dispute.span)
    })
    .map(entry => Remark { side, text: entry.note })
}
