// Why a farm file is refused, in words for the grower.

pub data Mistake { message: Text }
