// Why a call was refused. A refused call changes nothing.
pub table Problem   | message: Str {
  bad_settings      | "every setting has to be positive, though revise_within_ns may be 0, and the hold can't exceed the longest hold"
  bad_counter_bits  | "a counter has to have from 3 to 64 bits"
  bad_rates         | "a sample has to take one tick or at least two, and from 2 ns to 1 s"
  bad_channels      | "a sample has to have at least one channel"
  bad_drift         | "the drift can't be more than 100000 ppm"
  wraps_too_fast    | "a wrap has to take at least four samples, and four times the shortest restart"
  duplicate_device  | "that device was added already"
  unknown_device    | "that device hasn't been added"
  bad_batch_size    | "a batch has to have one or more whole samples"
  bad_arrival       | "an arrival has to be from 0 to 2^62 ns"
  arrival_went_back | "the arrival is before the device's last one"
  out_of_ids        | "a restorer can't take more than 2^56 batches"
  bad_delay         | "a link's delay has to be from 0 to 60 s"
}

Problem is Shown {
  fn text(self) -> Text { @message }
}
