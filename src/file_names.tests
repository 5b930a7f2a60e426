// Tests of files whose names may not arrive as they were sent.
import server/scenarios { Reply }
import ./helpers { blue_four, red_six, sheet, upload, upload_raw, with_ten_point_quiz }

with scenarios

// In Latin-1, 0xf6 is ö and 0xfc is ü.
fn name_with(byte: u8) -> List<u8> { concat(["M", [byte], "ller.txt"]) }

fn is_refused_for_a_name(reply: Reply) -> Bool {
  reply.status() == 400 and reply.text_at("message").contains("can't be told apart")
}

test "a batch is refused whole if two of its damaged files can't be told apart" {
  with_ten_point_quiz((ann, course, quiz) => {
    (first, second): (u8, u8) = each((0xf6, 0xfc), (1, 2))
    good = (name_with('a'), sheet("al", red_six).1)
    reply = upload_raw(ann, course, [good, (name_with(first), ""), (name_with(second), "")])
    expect is_refused_for_a_name(reply)
    expect ann.get("{quiz}/sheets").int_at("sheets.size") == 0
  })
}

test "a damaged file is held, but not taken for a saved one that it can't be told from" {
  with_ten_point_quiz((ann, course, quiz) => {
    (first, second): (u8, u8) = each((0xf6, 0xfc), (1, 2))
    expect upload_raw(ann, course, [(name_with(first), "")]).status() == 200
    expect is_refused_for_a_name(upload_raw(ann, course, [(name_with(second), "")]))
    expect ann.get("{quiz}/review").int_at("sheets.size") == 1
  })
}

test "damaged files with names in UTF-8 are both held, and can be sent again" {
  with_ten_point_quiz((ann, course, quiz) => {
    for is_repeat in [false, true] {
      reply = upload(ann, course, [("Möller.txt", ""), ("Müller.txt", "")])
      expect reply.body.count("\"is_repeat\":{is_repeat}") == 2
      expect ann.get("{quiz}/review").int_at("sheets.size") == 2
    }
  })
}

test "readable sheets with names in Latin-1 are graded, and can be sent again" {
  with_ten_point_quiz((ann, course, quiz) => {
    files = [(name_with(0xf6), sheet("mo", blue_four).1), (name_with(0xfc), sheet("mu", red_six).1)]
    for is_repeat in [false, true] {
      expect upload_raw(ann, course, files).body.count("\"is_repeat\":{is_repeat}") == 2
    }

    expect ann.get("{quiz}/grades.csv").body.lines()[1..] == [
      "mo,graded,blue,4.00,10.00,M\u{fffd}ller.txt,",
      "mu,graded,red,6.00,10.00,M\u{fffd}ller.txt,",
    ]
  })
}

// Every name is new, so each file has to get a row of its own or be refused.
test "a damaged file is never a repeat of one with another name" {
  set_time_limit(2m)
  with_ten_point_quiz((ann, course, quiz) => {
    damaged = each("", "student: al\n1000\n")
    var middles: List<List<u8>> = List.filled_by(256, byte => [u8(byte)])
    for char in ["\u{fffd}", "ö", "o\u{308}", "\u{85}", "\u{a0}", "€", "😀"] {
      for size in 2..=char.size { middles.push(copy char.bytes[..size]) }
    }

    var held = 0
    for middle in middles {
      reply = upload_raw(ann, course, [(concat(["M", middle, "ller.txt"]), damaged)])
      if reply.status() == 200 {
        expect reply.json_at("sheets.0.is_repeat") == "false"
        held += 1
      } else {
        is_plain =
          middle.utf8()?.char_list().all(it => it >= ' ' and it is not '"' | '\u{7f}' | '\u{fffd}')
        expect reply.status() == 400 and is_plain != true
      }
    }

    expect ann.get("{quiz}/review?limit=1000").int_at("sheets.size") == held
  })
}
