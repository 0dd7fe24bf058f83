// The JSON for who did something, when and why, which runs, requirements and histories share.
import json { Json }
import ./state { Reason, Signature, Withdrawal }

pub data SignatureView is Json { by: Text, at: Moment }

pub fn signature_view(signature: Signature) -> SignatureView {
  SignatureView { by: signature.name, at: signature.at }
}

pub data WithdrawalView is Json { reason: Text, by: Text, at: Moment }

pub fn withdrawal_view(withdrawal: Withdrawal) -> WithdrawalView {
  Withdrawal { reason, signature } = withdrawal
  WithdrawalView { reason, by: signature.name, at: signature.at }
}

// The body of a request to retire, void or dispute.
pub data Why is Json { reason: Reason }
