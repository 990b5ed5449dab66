{"deck":{"title":"T","limit":160,"sections":[{"screens":[{"heading":"Welcome","rows":[{"line":"T"},{"choice":{"number":1,"text":"Start"}}],"navigation":{"has_more":false,"has_back":false,"takes_text":false}}]},{"exercise":"a","screens":[{"heading":"Q1/2","rows":[{"line":"Why?"},{"choice":{"number":1,"text":"x"}}],"navigation":{"has_more":false,"has_back":true,"takes_text":false}}]},{"exercise":"b","screens":[{"heading":"Q2/2","rows":[{"line":"How?"}],"navigation":{"has_more":false,"has_back":true,"takes_text":true}}]},{"screens":[{"heading":"Done","rows":[{"choice":{"number":1,"text":"Finish"}}],"navigation":{"has_more":false,"has_back":true,"takes_text":false}}]}]},"latest_request":"1*1*00*1*","exit_pages":[0,0],"page":0,"was_reply_invalid":true,"history":[{"event":"answered","exercise":"a","choice":1,"text":"x"},{"event":"went_back","exercise":"a"},{"event":"answered","exercise":"a","choice":1,"text":"x"}]}