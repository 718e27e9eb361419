// The pieces that several screens use to show a payment.
import locale
import ../../src/payment { PaymentId }
import ../../src/payments { Act }

pub fn payment_address(id: PaymentId) -> Href { "/payments/{id.employer_id}/{id.number}" }

pub fn who_and_when(act: Act) -> Text { "{act.person} · {locale.date_time(act.at)}" }
