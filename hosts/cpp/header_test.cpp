// Tests that every field and argument of housemates.hpp reaches the library, in its own place.
// Values that could be mixed up are all different.

#include <array>
#include <functional>
#include <utility>

#include "check.hpp"
#include "housemates.hpp"

namespace {

using namespace housemates;
using Lines = std::vector<std::string>;
using Points = std::array<int, 3>;

constexpr std::uint16_t a_point_a_second = 3600;
constexpr Personality steady{.growth = {}, .laziness = 0, .urgent_at = 750, .tidiness = 100};

const Activity nap{
    .name = "a nap",
    .steps = {{.action = "doze", .seconds = 1000, .relief = {.tiredness = a_point_a_second}}}};

Points needs_of(const Home &home, Id resident) {
  auto needs = home.status(resident)->needs;
  return {needs.hunger, needs.tiredness, needs.loneliness};
}

Lines story(Home &home, std::uint32_t seconds) {
  Lines lines;
  for (const auto &event : home.advance(seconds)) {
    lines.push_back(std::to_string(event.time) + " " + home.explain(event));
  }
  return lines;
}

Lines item_names(const Home &home) {
  Lines names;
  for (const auto &item : home.items()) names.emplace_back(view(item.name));
  return names;
}

void each_need_keeps_its_own_points_growth_and_relief() {
  Home home(0);
  auto spa = home.add_object({.name = "spa", .offers = {"soak"}}, {});
  home.add_activity({"a bath", {{"soak", 100, {4 * 3600, 8 * 3600, 12 * 3600}}}});
  auto growing = steady;
  growing.growth = {1 * 3600, 2 * 3600, 3 * 3600};
  auto ana = home.add_resident("Ana", growing, {500, 600, 700}, spa);
  auto ben = home.add_resident("Ben", steady, {}, spa);
  CHECK(ana == 0 && ben == 1 && needs_of(home, ana) == Points{500, 600, 700});

  home.advance(10);
  home.set_needs(ben, {1, 2, 3});
  CHECK(needs_of(home, ana) == Points{470, 540, 610} && needs_of(home, ben) == Points{1, 2, 3});
}

void a_step_with_company_eases_loneliness_for_as_many_as_have_places() {
  Home home(0);
  auto sofa = home.add_object({.name = "sofa", .places = 2, .offers = {"sit", "chat"}}, {});
  home.add_activity({"a chat", {{.action = "chat", .seconds = 100, .company = 2 * 3600}}});
  for (auto name : {"Ana", "Ben", "Cleo"}) home.add_resident(name, steady, {0, 0, 700}, sofa);

  home.advance(10);
  CHECK(needs_of(home, 0)[2] == 680 && needs_of(home, 1)[2] == 680 && needs_of(home, 2)[2] == 700);
}

// Returns the seconds that it takes to walk to bed from an object.
std::uint32_t walk_to_bed(Id from, void (*change_travel)(Home &)) {
  Home home(0);
  home.add_object({.name = "door"}, {});
  home.add_object({.name = "window"}, {1});
  home.add_object({.name = "bed", .offers = {"doze"}}, {20, 30});
  change_travel(home);
  home.add_activity(nap);
  home.add_resident("Ana", steady, {.tiredness = 700}, from);

  auto events = home.advance(1);
  CHECK(events->size == 2 && events->data[1].action.kind == housemates_Action_walk);
  auto walk = events->data[1].action.walk;
  CHECK(walk.from == from && walk.to == 2);
  return walk.seconds;
}

void travel_times_keep_their_order_and_direction() {
  CHECK(walk_to_bed(0, [](Home &) {}) == 20 && walk_to_bed(1, [](Home &) {}) == 30);
  CHECK(walk_to_bed(0, [](Home &home) { home.set_travel(0, 2, 70'000); }) == 70'000);
  CHECK(walk_to_bed(0, [](Home &home) { home.set_travel(2, 0, 70'000); }) == 20);
}

// Ana starts on some toast, and is overcome by tiredness after this many seconds. A nap then scores
// 1000, and the toast nothing. Returns what's left lying around.
Lines left_after(std::uint32_t seconds, std::uint16_t margin = 1000) {
  Home home(margin);
  auto den = home.add_object({.name = "den", .offers = {"grill", "eat", "doze"}}, {});
  home.add_activity(nap);

  // The library is only lent this text, so it has to take a copy.
  Activity toast{
      "a snack",
      {{.action = "grill", .seconds = 20, .if_interrupted = "warm bread", .makes = "toast"},
       {.action = "eat", .seconds = 20, .relief = {.hunger = a_point_a_second}}}};
  home.add_activity(toast);
  toast.steps[0].if_interrupted->assign("overwritten");
  toast.steps[0].makes->assign("overwritten");

  auto ana = home.add_resident("Ana", steady, {.hunger = 700}, den);
  home.advance(seconds);
  home.set_needs(ana, {.tiredness = 1000});
  home.advance(1);
  return item_names(home);
}

void an_interrupted_step_leaves_what_the_game_named() {
  CHECK(left_after(10) == Lines{"warm bread"});
  CHECK(left_after(20) == Lines{"toast"});
  CHECK(left_after(30) == Lines{"toast"});
  CHECK(left_after(10, /* margin */ 1001) == Lines{});
}

void a_meal_leaves_a_dish_for_a_chore() {
  Home home(0);
  auto table = home.add_object({.name = "table", .offers = {"eat"}}, {});
  home.add_object({.name = "sink", .offers = {"rinse", "dry"}}, {300});
  home.add_activity(nap);
  auto washing_up = home.add_activity({
      .name = "washing up",
      .steps = {{"rinse", 100}, {"dry", 3200}},
      .is_chore = true,
      .tidying = 400,
  });
  home.add_activity({
      .name = "lunch",
      .steps = {{"eat", 100, {.hunger = a_point_a_second}}},
      .leaves = Mess{"plate", washing_up},
  });

  auto tidy = steady;
  tidy.tidiness = 150;
  home.add_resident("Ana", tidy, {.hunger = 100}, table);
  Lines expected{
      "0 Ana begins lunch (hunger, 10)",
      "0 Ana starts to eat at the table",
      "100 Ana leaves the plate at the table",
      "100 Ana finishes lunch",
      "100 Ana begins washing up (tidiness, 300)",
      "100 Ana picks up the plate",
      "100 Ana walks to the sink",
      "400 Ana starts to rinse at the sink",
      "500 Ana starts to dry at the sink",
      "3700 Ana is done with the plate",
      "3700 Ana finishes washing up",
  };
  CHECK(story(home, 9000) == expected);
  CHECK(home.time() == 9000);
}

void a_chore_needs_an_item_and_a_mess_lies_where_it_is_left() {
  Home home(0);
  home.add_object({.name = "door"}, {});
  home.add_object({.name = "window"}, {1});
  auto bed = home.add_object({.name = "bed", .offers = {"doze"}}, {50, 50});
  auto chore = nap;
  chore.is_chore = true;
  home.add_activity(chore);
  auto second_chore = home.add_activity(chore);
  home.add_resident("Ana", steady, {.tiredness = 700}, 0);
  CHECK(story(home, 10) == Lines{});

  CHECK(home.add_mess({"pillow", 0}, 0) == 0 && home.add_mess({"quilt", second_chore}, bed) == 1);
  CHECK(item_names(home) == Lines{"pillow", "quilt"});
  auto items = home.items();
  CHECK(items->data[1].activity == second_chore && items->data[1].at == bed);
}

void a_gathering_has_as_many_people_as_the_game_says() {
  Home home(0);
  auto sofa = home.add_object({.name = "sofa", .places = 4, .offers = {"chat", "doze"}}, {});
  home.add_activity(nap);
  home.add_activity({.name = "a chat", .steps = {{"chat", 100, {}, 3600}}, .people = 3});
  for (std::uint16_t loneliness : {400, 500, 700, 600}) {
    home.add_resident("someone", steady, {.loneliness = loneliness}, sofa);
  }

  std::vector<Id> guests;
  for (const auto &event : home.advance(10)) {
    if (event.action.kind == housemates_Action_invite) guests.push_back(event.action.invite);
  }
  CHECK(guests == std::vector<Id>{3, 1});
  auto status = home.status(1);
  auto list = status->gathering;
  CHECK(std::vector(list.data, list.data + list.size) == std::vector<Id>{2, 3, 1});

  home.set_needs(3, {.tiredness = 1000});
  auto events = home.advance(1);
  CHECK(events->size > 2 && events->data[2].action.kind == housemates_Action_call_off);
  CHECK(events->data[2].resident == 1 && events->data[2].action.call_off == 3);
}

void an_object_has_one_place_unless_the_game_says_otherwise() {
  Home home(0);
  auto bed = home.add_object({.name = "", .offers = {"doze"}}, {});
  home.add_activity(nap);
  for (int n = 0; n < 2; ++n) home.add_resident({}, steady, {.tiredness = 700}, bed);
  home.advance(1);
  CHECK(home.status(0)->activity.is_some && !home.status(1)->activity.is_some);
}

void an_object_has_as_many_places_as_the_game_last_set() {
  Home home(0);
  auto door = home.add_object({.name = "door"}, {});
  auto bed = home.add_object({.name = "bed", .offers = {"doze"}}, {5});
  home.add_activity(nap);
  for (int n = 0; n < 3; ++n) home.add_resident({}, steady, {.tiredness = 700}, door);

  home.set_places(bed, 2);
  home.advance(10);
  CHECK(home.status(1)->activity.is_some && !home.status(2)->activity.is_some);
  try {
    home.set_places(bed, 0);
    CHECK(false);
  } catch (const Refused &refused) {
    CHECK(refused.problem.kind == housemates_Problem_places_held);
    CHECK(refused.problem.places_held == 2);
  }

  home.set_places(bed, 0xff00);
  home.advance(10);
  CHECK(home.status(2)->activity.is_some);
}

void what_the_game_leaves_out_is_worth_nothing() {
  CHECK(nap.tidying == 0 && nap.steps[0].company == 0 && nap.steps[0].relief.hunger == 0);
}

void a_refusal_holds_the_problem() {
  try {
    Home(0).status(7);
    CHECK(false);
  } catch (const Refused &refused) {
    CHECK(refused.problem.kind == housemates_Problem_unknown_resident);
    CHECK(refused.problem.unknown_resident == 7);
  }
}

// Says whether bytes are UTF-8, by RFC 3629.
bool is_utf8(std::string_view text) {
  if (text.empty()) return true;
  std::uint32_t code = static_cast<unsigned char>(text[0]);
  if (code < 0x80) return is_utf8(text.substr(1));

  std::size_t size = code >= 0xf0 ? 4 : code >= 0xe0 ? 3 : 2;
  if (code < 0xc0 || code >= 0xf8 || text.size() < size) return false;
  code &= 0x7f >> size;
  for (char byte : text.substr(1, size - 1)) {
    if ((byte & 0xc0) != 0x80) return false;
    code = code << 6 | (byte & 0x3f);
  }

  std::uint32_t least = size == 2 ? 0x80 : size == 3 ? 0x800 : 0x10000;
  bool is_surrogate = code >= 0xd800 && code <= 0xdfff;
  return code >= least && code <= 0x10ffff && !is_surrogate && is_utf8(text.substr(size));
}

// Returns every string of up to four bytes from those at the edges of UTF-8's ranges.
Lines awkward_texts() {
  Lines texts{""};
  for (std::size_t at = 0; texts[at].size() < 4; ++at) {
    for (char byte : {'\0', 'a', '\x80', '\x90', '\xbf', '\xc1', '\xc2', '\xe0', '\xed', '\xf0',
                      '\xf4', '\xff'}) {
      texts.push_back(texts[at] + byte);
    }
  }
  return texts;
}

void every_text_is_accepted_if_it_is_utf8_and_otherwise_refused() {
  using Text = const std::string &;

  // Each of these puts the text in a different field, and returns 1 for the second of its kind.
  std::function<Id(Home &, Text)> calls[] = {
      [](Home &home, Text text) { return home.add_object({text}, {1}); },
      [](Home &home, Text text) { return home.add_object({"", 1, {"", text}}, {1}); },
      [](Home &home, Text text) { return home.add_activity({text, {{"", 1}}}); },
      [](Home &home, Text text) { return home.add_activity({"", {{"", 1}, {text, 1}}}); },
      [](Home &home, Text text) { return home.add_activity({"", {{"", 1, {}, 0, text}}}); },
      [](Home &home, Text text) { return home.add_activity({"", {{"", 1, {}, 0, {}, text}}}); },
      [](Home &home, Text text) { return home.add_activity({"", {{"", 1}}, 0, 0, Mess{text, 0}}); },
      [](Home &home, Text text) { return home.add_resident(text, steady, {}, 0); },
      [](Home &home, Text text) { return home.add_mess({text, 0}, 0); },
  };

  for (const auto &text : awkward_texts()) {
    for (const auto &call : calls) {
      Home home(0);
      home.add_object({"door"}, {});
      home.add_activity(nap);
      home.add_resident("Ana", steady, {}, 0);
      home.add_mess({"sock", 0}, 0);
      try {
        CHECK(call(home, text) == 1 && is_utf8(text));
      } catch (const Refused &) {
        CHECK(!is_utf8(text) && call(home, "") == 1);
      }
    }
  }
}

void events_and_items_still_mix_with_the_c_structs() {
  Home home(0);
  auto bed = home.add_object({.name = "bed", .offers = {"doze"}}, {});
  home.add_mess({"pillow", home.add_activity(nap)}, bed);
  home.add_resident("Ana", steady, {.tiredness = 700}, bed);
  Item pillow = home.items()->data[0];

  auto events = home.advance(1);
  const housemates_EventList &list = *events;
  const Event *listed = events.begin() + 1;
  const housemates_Event *in_c = listed;
  CHECK(view(in_c->action.pick_up.name) == "pillow");
  CHECK(home.explain(*in_c) == "Ana picks up the pillow");
  CHECK(home.explain(list.data[1]) == "Ana picks up the pillow");

  Event made_up{};
  made_up.action.kind = housemates_Action_put_down;
  made_up.action.put_down = pillow;
  CHECK(home.explain(made_up) == "Ana leaves the pillow at the bed");
}

void a_list_can_be_held_as_the_plain_c_list() {
  Home home(0);
  auto bed = home.add_object({.name = "bed"}, {});
  home.add_mess({"pillow", home.add_activity(nap)}, bed);

  Owned<housemates_ItemList, drop> items = home.items();
  Lines names;
  for (const housemates_Item &item : items) names.emplace_back(view(item.name));
  CHECK(names == Lines{"pillow"});
}

int drops = 0;
void count_drop(int *) { ++drops; }

void a_result_is_freed_once_however_it_is_moved() {
  {
    Owned<int, count_drop> first(7);
    auto second = std::move(first);
    CHECK(*second == 7 && drops == 0);
  }
  CHECK(drops == 1);
}

}  // namespace

int main() {
  each_need_keeps_its_own_points_growth_and_relief();
  a_step_with_company_eases_loneliness_for_as_many_as_have_places();
  travel_times_keep_their_order_and_direction();
  an_interrupted_step_leaves_what_the_game_named();
  a_meal_leaves_a_dish_for_a_chore();
  a_chore_needs_an_item_and_a_mess_lies_where_it_is_left();
  a_gathering_has_as_many_people_as_the_game_says();
  an_object_has_one_place_unless_the_game_says_otherwise();
  an_object_has_as_many_places_as_the_game_last_set();
  what_the_game_leaves_out_is_worth_nothing();
  a_refusal_holds_the_problem();
  every_text_is_accepted_if_it_is_utf8_and_otherwise_refused();
  events_and_items_still_mix_with_the_c_structs();
  a_list_can_be_held_as_the_plain_c_list();
  a_result_is_freed_once_however_it_is_moved();
  std::puts("passed");
}
