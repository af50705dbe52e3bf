# The booklet's own sentences. To add a language, begin with its heading and name, and then
# `roadmaps check` lists each phrase that's missing, with its German text.

language en
  name: English
  phrase title: Your way through the offices
  phrase intro: Make the visits in this order. Before each one, pack everything on its list.
  phrase goals: You will have these papers at the end
  phrase open: Still open
  phrase advice: We haven't found a way to these papers yet. Please talk to your volunteer before you hand in an original.
  phrase overview: Your visits
  phrase idle: No visit is planned for now.
  phrase awaited: You are still waiting for these
  phrase visit: Visit
  phrase bring: Please bring
  phrase nothing: You don't need to bring any papers.
  phrase kept: The office keeps this
  phrase wait: Don't go until this has come by post
  phrase requested: Requested at visit
  phrase earlier: Already requested earlier
  phrase tasks: What you do there
  phrase household: Once for the whole household
  phrase people: For
  phrase surrender: You hand in
  phrase receive: You receive
  phrase post: This comes later by post

language ar
  name: العربية
  direction: right to left
  phrase title: طريقكم بين الدوائر الرسمية
  phrase intro: قوموا بالزيارات بهذا الترتيب. قبل كل زيارة، جهّزوا كل ما في قائمتها.
  phrase goals: ستكون لديكم هذه الأوراق في النهاية
  phrase open: لم يُحلّ بعد
  phrase advice: لم نجد بعد طريقاً للحصول على هذه الأوراق. يرجى التحدث مع المتطوع قبل تسليم أي وثيقة أصلية.
  phrase overview: زياراتكم
  phrase idle: لا توجد زيارة مخطط لها حالياً.
  phrase awaited: ما زلتم تنتظرون هذه الأوراق
  phrase visit: الزيارة
  phrase bring: يرجى إحضار
  phrase nothing: لا حاجة لإحضار أي أوراق.
  phrase kept: تحتفظ الدائرة بهذه الورقة
  phrase wait: لا تذهبوا قبل وصول هذه الورقة بالبريد
  phrase requested: طُلبت في الزيارة
  phrase earlier: طُلبت في وقت سابق
  phrase tasks: ما تنجزونه هناك
  phrase household: مرة واحدة للأسرة كلها
  phrase people: من أجل
  phrase surrender: تسلّمون
  phrase receive: تستلمون
  phrase post: يصل لاحقاً بالبريد
