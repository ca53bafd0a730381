import ./reading { read_name }

type Relation = same | first_covers | may_be_same | different

fn relation(first: Str, second: Str) -> Relation {
  (a, b) = (identity_of(read_name(first)), identity_of(read_name(second)))
  if not may_be_same(a, b) { return :different }

  expect fingerprint(read_name(first)) == fingerprint(read_name(second))
  if not covers(a, b) { :may_be_same } else if covers(b, a) { :same } else { :first_covers }
}

test relation {
  "مُحَمَّد عَلِي", "مُحَمَّدٌ عَلِيٌّ"       => :same
  "إِبْرَاهِيم", "إبْرَاهِيم"         => :same
  "أَحْمَد", "اَحْمَد"               => :same
  "الرَّحْمَٰن", "اَلْرَحْمَن"           => :same
  "محمد الخطيب", "مُحَمَّد الْخَطِيب" => :first_covers
  "الياس", "إِلْيَاس"             => :first_covers
  "عبد الله", "عَبْدُ اللّٰهِ"       => :first_covers
  "حَسَن", "حسن"                 => :may_be_same
  "حَسن", "حسَن"                 => :may_be_same
  "حَسَن", "حُسْن"                 => :different
  "حَسَن", "حَسَّن"                 => :different
  "حَسَن", "حَسَن حَسَن"             => :different
  "أمام", "إمام"               => :different
  "سَأَل", "سَال"                 => :different
}
