// Why a job gets no result, in words for the person who wrote it.

pub data Refusal { reason: Text }

pub fn refuse(take reason: Text) -> Refusal { Refusal { reason } }
