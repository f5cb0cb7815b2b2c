# Deep Space Link Reenactment
A relay that joins a spacecraft simulator to a control console under a past incident's signal delays and blackouts, and shows what each side could have known.
