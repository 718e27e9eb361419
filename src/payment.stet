// A payment as it's saved.
import json { Json }
import unicode
import ../share/entries { Reason, Transfer }
import ./correction { QuotedPrice, Stamp }
import ./sharing { Share }

// Each employer's numbers start from 1, so they give away nothing about another's.
pub data PaymentId { employer_id: Text, number: Int }

pub PaymentId is Json

pub fn PaymentId.key(self) -> (Text, Int) { (@employer_id, @number) }

pub data Reversal { reason: Reason, stamp: Stamp }

// `price` is the one for the month of arrival. The shares are in the order that they were filled.
pub data Payment {
  transfer: Transfer,
  price: QuotedPrice,
  shares: List<Share>,
  recorded: Stamp,
  reversal: Reversal? = none,
}

pub fn Payment.stands(self) -> Bool { @reversal is none }

// Case doesn't matter, and nor do spaces at either end.
pub fn Payment.holds_reference(self, reference: Str) -> Bool {
  @stands() and unicode.name_key(@transfer.reference) == unicode.name_key(reference)
}
